// Package fourscreens simulates video players that share one home server.
//
// It calls the Stet library, which has to be built into lib/ first, as README.md shows.
package fourscreens

// #cgo LDFLAGS: ${SRCDIR}/lib/libfourscreens.a
// #include <stdlib.h>
// #include "lib/fourscreens.h"
import "C"

import (
	"bytes"
	_ "embed"
	"encoding/json"
	"fmt"
	"reflect"
	"runtime"
	"unicode/utf8"
	"unsafe"
)

// Embedding the archive is what makes Go's build cache notice that it has changed.
//
//go:embed lib/libfourscreens.a
var _ string

// A Refusal says what's wrong with a scenario.
type Refusal struct{ Message string }

func (r *Refusal) Error() string { return r.Message }

// Run simulates a scenario, and always gives the same report for the same one. If the scenario
// makes no sense, the error is a *Refusal. Any number of goroutines may call it at once.
func Run(scenario Scenario) (Report, error) {
	return call[Report](scenario, func(heap *C.fourscreens_Heap, input C.fourscreens_Bytes, result *C.fourscreens_TextOrRefusal) bool {
		return C.fourscreens_try_run_json(heap, input, result) == C.fourscreens_RETURNED
	})
}

// Advise says which changes to a night would save some of its waiting. It runs the night once for
// each change that it tries, and refuses exactly what Run refuses. Any number of goroutines may call
// it at once.
func Advise(scenario Scenario) (Advice, error) {
	return call[Advice](scenario, func(heap *C.fourscreens_Heap, input C.fourscreens_Bytes, result *C.fourscreens_TextOrRefusal) bool {
		return C.fourscreens_try_advise_json(heap, input, result) == C.fourscreens_RETURNED
	})
}

// An export calls one of the library's functions, and says whether it returned.
type export func(*C.fourscreens_Heap, C.fourscreens_Bytes, *C.fourscreens_TextOrRefusal) bool

func call[Answer any](scenario Scenario, function export) (Answer, error) {
	var answer, nothing Answer
	if err := checkText(reflect.ValueOf(scenario)); err != nil {
		return nothing, err
	}
	input, err := json.Marshal(scenario)
	if err != nil {
		return nothing, err
	}
	output, err := callJSON(input, function)
	if err != nil {
		return nothing, err
	}

	// Being strict catches a field that the library has and this package lacks.
	decoder := json.NewDecoder(bytes.NewReader(output))
	decoder.DisallowUnknownFields()
	if err := decoder.Decode(&answer); err != nil {
		return nothing, fmt.Errorf("reading the library's answer: %w", err)
	}
	return answer, nil
}

// Refuses any string in value that isn't UTF-8, which json.Marshal would silently change.
func checkText(value reflect.Value) (err error) {
	switch value.Kind() {
	case reflect.String:
		if !utf8.ValidString(value.String()) {
			return &Refusal{fmt.Sprintf("%q isn't valid UTF-8", value.String())}
		}
	case reflect.Pointer:
		return checkText(value.Elem())
	case reflect.Slice:
		for i := 0; i < value.Len() && err == nil; i++ {
			err = checkText(value.Index(i))
		}
	case reflect.Struct:
		for i := 0; i < value.NumField() && err == nil; i++ {
			err = checkText(value.Field(i))
		}
	}
	return err
}

func callJSON(input []byte, function export) ([]byte, error) {
	// The reason that a call stopped is kept for each thread.
	runtime.LockOSThread()
	defer runtime.UnlockOSThread()

	// Everything that the call allocates, including its result, is freed with this heap.
	heap := (*C.fourscreens_Heap)(C.calloc(1, C.sizeof_fourscreens_Heap))
	if heap == nil {
		return nil, fmt.Errorf("no memory for the simulation")
	}
	defer C.free(unsafe.Pointer(heap))
	defer C.fourscreens_free_heap(heap)

	scenario := C.fourscreens_Bytes{data: (*C.uint8_t)(unsafe.SliceData(input)), size: C.size_t(len(input))}
	var result C.fourscreens_TextOrRefusal
	if !function(heap, scenario, &result) {
		return nil, fmt.Errorf("the simulation stopped: %s", C.GoString(C.fourscreens_stopped()))
	}

	union := unsafe.Pointer(&result.anon0)
	if result.kind == C.fourscreens_TextOrRefusal_failed {
		return nil, &Refusal{string(copyText((*C.fourscreens_Refusal)(union).message))}
	}
	return copyText(*(*C.fourscreens_Text)(union)), nil
}

func copyText(text C.fourscreens_Text) []byte {
	return bytes.Clone(unsafe.Slice((*byte)(unsafe.Pointer(text.data)), text.size))
}
