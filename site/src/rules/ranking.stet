// Says which runs are best for a party, and which seats are best for a Deaf attendee.
import ./glance { Glance }
import ./packing { Run }
import ./party_promises { availability }
import ./promises
import ./room { Limits, Party }
import ./verdict { Verdict }

pub fn best_first(runs: [Run], party: Party, verdicts: [Verdict], limits: Limits) -> List<Run> {
  proved require every run in runs { run.end <= verdicts.size }
  claim never panics
  claim every run: Run { result.has(run) == runs.has(run) }
  claim every later in 0..result.size {
    every earlier in 0..=later {
      rank(result[earlier], party, verdicts, limits) <= rank(result[later], party, verdicts, limits)
    }
  }

  runs
    .map(run => (rank(run, party, verdicts, limits), run))
    .sorted_by(ranked => ranked.0)
    .map(ranked => ranked.1)
}

// A lower rank is better, and each field counts only if those before it tie.
pub data Rank { flagged: Int, for_companions: Int, effort: Int, start: Int }
Rank is Ordered

pub fn rank(run: Run, party: Party, verdicts: [Verdict], limits: Limits) -> Rank {
  require run.end <= verdicts.size
  claim never panics

  deaf = deaf_seats(run, party, verdicts, limits)
  Rank {
    flagged: deaf.count(index => verdicts[index].is_flagged()),
    for_companions: run.cost - party.deaf,
    effort: deaf.sum(index => effort(verdicts[index].glance, limits)),
    start: run.start,
  }
}

// Returns the run's best seats, which are for the party's Deaf members.
pub fn deaf_seats(run: Run, party: Party, verdicts: [Verdict], limits: Limits) -> List<Size> {
  require run.end <= verdicts.size
  claim result.size == min(party.deaf, availability(verdicts)[run.start..run.end].count(it => it))
  claim every index in result { run.has(index) and verdicts[index].is_available() }
  claim every index: Size { result.count(other => other == index) <= 1 }
  claim every chosen in result {
    every spare in run.start..run.end {
      if verdicts[spare].is_available() and not result.has(spare) {
        verdicts[chosen].seat.is_kept
          or not promises.is_better(verdicts[spare], verdicts[chosen], limits)
      }
    }
  }

  is_available = verdicts[run.start..run.end].map(verdict => verdict.is_available())
  prove is_available == availability(verdicts)[run.start..run.end]
  best_of(indexes_of(is_available, run.start), party.deaf, verdicts, limits)
}

// Returns where the true ones are, counting from `first`.
pub fn indexes_of(answers: [Bool], first: Size) -> List<Size> {
  require first + answers.size <= Size.largest()
  claim result.size == answers.count(it => it)
  claim every index in result { answers.get(index - first) == true }
  claim every position, answer in answers {
    if answer { result.has(first + position) }
  }

  claim every index: Size {
    result.count(other => other == index) == Int(answers.get(index - first) == true)
  }

  var found = List<Size>()
  for position, answer in answers {
    if answer { found.push(first + position) }
  }

  found
}

// Kept seats come first. After them, a view with room to spare comes before an easier one that
// depends on who sits nearby.
pub fn best_of(pool: [Size], wanted: Size, verdicts: [Verdict], limits: Limits) -> List<Size> {
  proved require every index in pool { index < verdicts.size }
  claim result.size == min(wanted, pool.size)
  claim every index: Size {
    result.count(other => other == index) <= pool.count(other => other == index)
  }

  claim every index in result { pool.has(index) }
  claim every chosen in result {
    every spare in pool {
      result.has(spare)
        or verdicts[chosen].seat.is_kept
        or not promises.is_better(verdicts[spare], verdicts[chosen], limits)
    }
  }

  claim if pool.count(index => verdicts[index].seat.is_kept) <= wanted {
    every index in pool {
      if verdicts[index].seat.is_kept { result.has(index) }
    }
  }

  var chosen = pool.sorted_by(index => {
    verdict = verdicts[index]
    (not verdict.seat.is_kept, verdict.is_flagged(), effort(verdict.glance, limits))
  })

  // Only kept seats come before a kept one, so it's cut off only if there are too many.
  prove chosen.count(index => verdicts[index].seat.is_kept)
    == pool.count(index => verdicts[index].seat.is_kept)
  prove every position, seat in chosen {
    if verdicts[seat].seat.is_kept {
      position < chosen.count(index => verdicts[index].seat.is_kept)
    }
  } by {
    if verdicts[seat].seat.is_kept {
      prove chosen[..=position].count(index => verdicts[index].seat.is_kept) == position + 1
    }
  }

  chosen.truncate(wanted)
  chosen
}

// Adds up the share of each limit that a seat uses, in thousandths.
fn effort(angles: Glance, limits: Limits) -> Int {
  angles.to_speaker * 1000 / limits.speaker_swing
    + (angles.to_screen else 0) * 1000 / limits.screen_swing
    + angles.turn * 1000 / limits.turn
    + angles.distance * 1000 / limits.distance
}
