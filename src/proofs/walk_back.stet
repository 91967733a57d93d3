// Why the walk back brings everyone to the entry, and leaves the sweep as it was.
part of walk_back

// Each move back starts once its member's sweep has ended.
spec fn come_after(sweep: Timetable, back: [TimedMove]) -> Bool {
  every move in back {
    move.start >= arrival_time(sweep, sweep.moves.size, move.member)
  }
}

spec fn is_not_last(moves: [TimedMove], move: TimedMove) -> Bool {
  any later in moves { later.member == move.member and later.start > move.start }
}

spec fn lead_on_to(entry: Int, moves: [TimedMove]) -> Bool {
  every move in moves { move.to == entry or is_not_last(moves, move) }
}

// The member has a move back, or doesn't need one.
spec fn is_fetched(sweep: Timetable, back: [TimedMove], member: Int) -> Bool {
  destination(sweep, sweep.moves.size, member) == sweep.entry
    or any move in back { move.member == member }
}

spec fn starts_sooner(a: TimedMove, b: TimedMove) -> Bool { a.start < b.start }

// The starts never fall, and each member's rise, right up to when they last arrive.
spec fn is_in_order(timetable: Timetable, done: Int) -> Bool {
  every j in 0..done {
    move = timetable.moves[j]
    move.start < arrival_time(timetable, done, move.member) and every i in 0..j {
      earlier = timetable.moves[i]
      earlier.start < move.start or (earlier.start == move.start and earlier.member != move.member)
    }
  }
}

proof fn sound_moves_are_in_order(
  edges: [Edge],
  times: [EdgeTime],
  timetable: Timetable,
  done: Int,
) {
  require 0 <= done <= timetable.moves.size
  require are_valid(edges, times), is_sound(edges, times, timetable, done)
  claim is_in_order(timetable, done)

  if done > 0 { sound_moves_are_in_order(edges, times, timetable, done - 1) }
}

// The place of a member's last move, which gives their destination, or -1 if they have none.
spec fn last_move(timetable: Timetable, done: Int, member: Int) -> Int {
  require 0 <= done <= timetable.moves.size
  claim -1 <= result < done
    and every at in result + 1..done { timetable.moves[at].member != member }
  claim if result < 0 {
    destination(timetable, done, member) == timetable.entry
  } else {
    timetable.moves[result].member == member
      and destination(timetable, done, member) == timetable.moves[result].to
  }

  if done == 0 or timetable.moves[done - 1].member == member { return done - 1 }
  last_move(timetable, done - 1, member)
}

proof fn everyone_gets_back(sweep: Timetable, back: [TimedMove], whole: Timetable) {
  require is_in_order(sweep, sweep.moves.size), come_after(sweep, back)
  require lead_on_to(sweep.entry, back), every member: Int { is_fetched(sweep, back, member) }
  require whole.entry == sweep.entry, is_permutation(whole.moves, sweep.moves + back)
  require whole.moves.sorted(starts_sooner)
  claim ends_at_entry(whole)

  prove every member in 0..whole.team_size {
    destination(whole, whole.moves.size, member) == whole.entry
  } by {
    spec last = last_move(whole, whole.moves.size, member)
    spec last_of_sweep = last_move(sweep, sweep.moves.size, member)
    prove is_fetched(sweep, back, member)
    if last >= 0 {
      spec move = whole.moves[last]
      prove not is_not_last(whole.moves, move)
      prove not is_not_last(back, move)
      prove not is_not_last(sweep.moves, move)
      prove back.has(move) or sweep.moves.has(move)
      prove if sweep.moves.has(move) { last_of_sweep >= 0 and sweep.moves[last_of_sweep] == move }
    }
  }
}

spec fn place_in(moves: [TimedMove], move: TimedMove) -> Int { moves.find(move) else -1 }

proof fn sorting_keeps_the_sweep(sweep: Timetable, back: [TimedMove], whole: Timetable) {
  require is_in_order(sweep, sweep.moves.size), come_after(sweep, back)
  require whole.moves.sorted(starts_sooner),
    keeps_ties(whole.moves, sweep.moves + back, starts_sooner)
  claim keeps_moves(sweep, whole)

  prove every j in 0..whole.moves.size {
    every i in 0..j {
      if sweep.moves.has(whole.moves[i]) and sweep.moves.has(whole.moves[j]) {
        place_in(sweep.moves, whole.moves[i]) < place_in(sweep.moves, whole.moves[j])
      }
    }
  } by {
    // Different starts were in order already, and the sort doesn't swap equal ones.
    tied_items_kept_order(whole.moves, sweep.moves + back, i, j, starts_sooner)
  }

  spec kept = whole.moves.filter(move => sweep.moves.has(move))
  same_members_sorted(
    kept,
    sweep.moves,
    (a, b) => place_in(sweep.moves, a) < place_in(sweep.moves, b),
  )
}
