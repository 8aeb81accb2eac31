// Shows that the rules which the players and the conversions keep carry over to the report.

part of report

spec fn came_from_the_disk(requests: [Request], player: Player, converted: Conversions) -> Bool {
  every request in requests {
    not request.has_arrived or any piece: Piece {
      piece.film == player.film_id
        and piece.segment == request.segment
        and converted.was_on_disk_before(piece, player.film, request.at_ms + request.duration_ms)
        and player.film.encodings[piece.encoding].name == request.format
    }
  }
}

proof fn converted_first(evening: Evening, i: Int, requests: [Request], listed: [Conversion]) {
  require 0 <= i < evening.players.size, lists(listed, evening)
  require came_from_the_disk(requests, evening.players[i], evening.conversions)
  claim rules.is_converted_before_it_arrives(
    evening.scenario.titles[evening.players[i].film_id],
    requests,
    listed,
  )
}

spec fn Conversion.is_of(self, piece: Piece, evening: Evening) -> Bool {
  film = evening.films.get(piece.film) else return false
  @title == film.name
    and film.encodings.get(piece.encoding)?.name == @format
    and @segment == piece.segment
}

spec fn are_of(shown: [Showing], player: Player) -> Bool {
  shown.size == player.playback.showings.size and every i, showing in shown {
    download = player.playback.arrived[player.playback.showings[i].download]
    showing.segment == download.segment
      and showing.format == player.film.encodings[download.encoding].name
  }
}

proof fn seen_by(evening: Evening, i: Int, shown: [Showing], conversion: Conversion, piece: Piece) {
  require 0 <= i < evening.players.size,
    are_of(shown, evening.players[i]),
    conversion.is_of(piece, evening)
  claim has_shown(evening.players[i], piece)
    == (evening.scenario.viewers[i].title == conversion.title
      and rules.has_showing(shown, conversion.format, conversion.segment))

  // Names pick out one title, and one of its formats.
  player = evening.players[i]
  prove (evening.scenario.viewers[i].title == conversion.title) == (player.film_id == piece.film)
  prove every k, encoding in player.film.encodings {
    if player.film_id == piece.film {
      (encoding.name == conversion.format) == (k == piece.encoding)
    }
  }
}

proof fn seen_by_anyone(
  evening: Evening,
  viewers: [ViewerReport],
  conversion: Conversion,
  piece: Piece,
) {
  require viewers.size == evening.players.size, conversion.is_of(piece, evening)
  require every i, seen in viewers { are_of(seen.showings, evening.players[i]) }
  claim rules.was_seen(conversion, evening.scenario.viewers, viewers)
    == any player in evening.players { has_shown(player, piece) }

  prove every i, seen in viewers {
    has_shown(evening.players[i], piece)
      == (evening.scenario.viewers[i].title == conversion.title
        and rules.has_showing(seen.showings, conversion.format, conversion.segment))
  } by {
    seen_by(evening, i, seen.showings, conversion, piece)
  }
}

// Says that each of the evening's conversions is in the list.
spec fn lists(listed: [Conversion], evening: Evening) -> Bool {
  every piece, conversion in evening.conversions.by_piece {
    any each in listed {
      each.is_of(piece, evening) and each.finished_ms == conversion.finished_ms
    }
  }
}

spec fn are_chosen_by(requests: [Request], player: Player) -> Bool {
  requests.size == player.chooser.history.size and every i, request in requests {
    choice = player.chooser.history[i]
    request.at_ms == choice.at_ms
      and request.segment == choice.segment
      and player.film.encodings.get(choice.encoding)?.name == request.format
  }
}

proof fn in_the_order_chosen(downloads: [Download], history: [Choice]) {
  require every choice: Choice {
    downloads.count(download => choice_of(download) == choice)
      == history.count(each => each == choice)
  }

  require every j, later in downloads {
    every earlier in downloads[..j] { earlier.requested_ms <= later.requested_ms }
  }

  require every j, later in history {
    every earlier in history[..j] { earlier.at_ms < later.at_ms }
  }

  claim downloads.map(choice_of) == history

  permutation_sorted(downloads.map(choice_of), history, (a, b) => a.at_ms < b.at_ms)
}

proof fn kept_to_the_cap(player: Player, server: Server, title: Title, requests: [Request]) {
  require player.film.is_from(title), player.chooser.cap == server.cap_for(player.viewer)
  require are_chosen_by(requests, player)
  claim rules.keeps_to_the_cap(server, player.viewer, title, requests)
}

proof fn waited_to_step_up(player: Player, title: Title, requests: [Request]) {
  require player.film.is_from(title), has_no_repeats(title.formats.map(format => format.name))
  require are_chosen_by(requests, player)
  claim rules.waits_after_a_step_down(player.viewer, title, requests)

  history = player.chooser.history
  prove every i in 1..requests.size {
    rules.is_better(title, requests[i - 1].format, requests[i].format)
        == outranks(player.film, history[i - 1].encoding, history[i].encoding)
      and rules.is_better(title, requests[i].format, requests[i - 1].format)
        == outranks(player.film, history[i].encoding, history[i - 1].encoding)
  } by {
    same_order(player.film, title, history[i - 1].encoding, history[i].encoding)
  }
}

proof fn same_order(film: Film, title: Title, one: Size, other: Size) {
  require film.is_from(title), has_no_repeats(title.formats.map(format => format.name))
  require one < film.encodings.size, other < film.encodings.size
  claim rules.is_better(title, film.encodings[one].name, film.encodings[other].name)
    == outranks(film, one, other)
}

proof fn hid_only_behind_conversions(player: Player, title: Title, seen: ViewerReport) {
  require player.film.is_from(title)
  require are_chosen_by(seen.requests, player), has_the_pauses_of(seen, player)
  claim rules.hides_time_only_behind_conversions(title, seen)
}
