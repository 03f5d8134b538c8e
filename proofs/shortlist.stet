// Why a shortlist ends up with the nearest riders, by either way of settling it.
part of shortlist

spec fn Shortlist.is_same_search(self, before: Shortlist) -> Bool {
  @center == before.center
    and @limit == before.limit
    and @first_reach == before.first_reach
    and @reach == before.reach
}

spec fn is_best_of(list: [Candidate], limit: Int, nominees: [Candidate]) -> Bool {
  is_ranked(list)
    and list.size <= limit
    and (every candidate in list { nominees.has(candidate) })
    and every nominee in nominees { is_fair_to(list, limit, nominee) }
}

// One insertion, which may push out the rider's farther entry or the last rider.
spec fn is_inserted(before: [Candidate], list: [Candidate], limit: Int, new: Candidate) -> Bool {
  is_ranked(list)
    and list.size <= limit
    and is_fair_to(list, limit, new)
    and (every candidate in list { candidate == new or before.has(candidate) })
    and (every candidate in before { is_fair_to(list, limit, candidate) })
    and is_no_longer(list, before, limit)
}

// A full list stays full, and ends no farther back.
spec fn is_no_longer(list: [Candidate], before: [Candidate], limit: Int) -> Bool {
  before.size != limit
    or limit < 1
    or (list.size == limit and not before[limit - 1].is_ahead_of(list[limit - 1]))
}

proof fn shift_inserts(
  before: [Candidate],
  list: [Candidate],
  limit: Int,
  new: Candidate,
  at: Int,
  gap: Int,
) {
  require is_ranked(before), 0 <= at <= gap <= before.size, gap < limit, before.size <= limit
  require list.size == max(before.size, gap + 1)
  require every i in 0..list.size {
    list[i]
      == if i == at {
        new
      } else {
        before[if at < i <= gap { i - 1 } else { i }]
      }
  }

  require every i in at..min(gap + 1, before.size) { new.is_ahead_of(before[i]) }
  require at == 0 or not new.is_ahead_of(before[at - 1])
  require every i in 0..before.size { i == gap or before[i].entry.rider != new.entry.rider }
  require gap == before.size or gap == limit - 1 or before[gap].entry.rider == new.entry.rider
  claim is_inserted(before, list, limit, new)

  prove every i in 0..before.size {
    i == gap or list[if at <= i < gap { i + 1 } else { i }] == before[i]
  }
}

// The best of the nominees is fair to whoever they were, and to whoever their settled part was.
proof fn best_is_as_fair(list: [Candidate], limit: Int, nominees: [Candidate], settled: Int) {
  require 0 <= settled <= nominees.size, settled <= limit, is_ranked(nominees[..settled])
  require is_best_of(list, limit, nominees)
  claim is_no_longer(list, nominees[..settled], limit)
  claim every candidate: Candidate {
    if has_as_near(nominees, candidate) or is_fair_to(nominees[..settled], limit, candidate) {
      is_fair_to(list, limit, candidate)
    }
  }

  if settled == limit > 0 { full_list_stays_full(list, nominees[..settled]) }
}

// If it ended farther back, it would have all the earlier riders before its last place.
proof fn full_list_stays_full(list: [Candidate], before: [Candidate]) {
  require before.size > 0, is_ranked(before), is_ranked(list), list.size <= before.size
  require every candidate in before { is_fair_to(list, before.size, candidate) }
  claim is_no_longer(list, before, before.size)

  if not is_no_longer(list, before, before.size) {
    ahead = list[..min(list.size, before.size - 1)]
    pigeonhole(
      before,
      candidate => candidate.entry.rider,
      ahead.map(candidate => candidate.entry.rider),
    )
  }
}

spec fn is_in_order(list: [Candidate]) -> Bool {
  every j in 0..list.size {
    every i in 0..j { not list[j].is_ahead_of(list[i]) }
  }
}

// It's in the order of distances, and the ties before `end`, where a run begins, are in order too.
spec fn is_in_order_up_to(list: [Candidate], end: Int) -> Bool {
  every j in 0..list.size {
    every i in 0..j {
      list[i].squared_distance <= list[j].squared_distance
        and (i >= end
          or list[i].squared_distance < list[j].squared_distance
          or (j < end and list[i].entry.rider <= list[j].entry.rider))
    }
  }
}

spec fn has_each_nearest(list: [Candidate], nominees: [Candidate]) -> Bool {
  is_ranked(list)
    and (every candidate in list { nominees.has(candidate) })
    and every nominee in nominees { has_as_near(list, nominee) }
}

// Where `drop_repeats` keeps a rider's bit. All that matters is that it depends on nothing else.
spec fn word_of(rider: Int, words: Size) -> Int {
  opaque

  Int(mix(rider).mul_high(u64(words)))
}

spec fn bit_of(rider: Int) -> Int {
  opaque

  claim 0 <= result < 64

  Int((mix(rider) >> 24) & 63)
}

spec fn has_bit_of(words: [u64], rider: Int) -> Bool {
  words.get(word_of(rider, words.size)) is some(word) and has_bit(word, bit_of(rider))
}

spec fn has_repeats_of(words: [u64], list: [Candidate]) -> Bool {
  every j in 0..list.size {
    every i in 0..j {
      list[i].entry.rider != list[j].entry.rider or has_bit_of(words, list[j].entry.rider)
    }
  }
}
