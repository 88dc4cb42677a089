// All that's kept between visits: the work on each tin, and the best score for each.
import json { Json }
import ./attempt { Attempt, counts_no_new_short, keeps_the_count }
import ./hookup { Hookup }
import ./shelf { Tin }
import ./solver { reading }

part save_text

// There's a star for each of these, but none unless the drawing is right.
pub data Score { is_right: Bool, is_within_par: Bool, is_unaided: Bool }

pub type Stars = Int where 0 <= it <= 3

pub fn Score.stars(self) -> Stars { [@is_right, @is_within_par, @is_unaided].count(it => it) }

// The lid is off, and no hookup can tell the drawing from what's really inside.
spec fn is_solved(attempt: Attempt) -> Bool {
  attempt.is_open
    and (every hookup: Hookup {
      reading(attempt.drawing, hookup) == reading(attempt.inside(), hookup)
    })
}

spec fn stars_due(attempt: Attempt, par: Int) -> Int {
  if not is_solved(attempt) { return 0 }
  3 - (if attempt.tried.size > par { 1 } else { 0 }) - (if attempt.took_hint { 1 } else { 0 })
}

pub fn score(attempt: Attempt, par: Int) -> Score {
  claim result.stars() == stars_due(attempt, par)
  claim result.is_right == is_solved(attempt)
  claim result.is_within_par == (is_solved(attempt) and attempt.tried.size <= par)
  claim result.is_unaided == (is_solved(attempt) and not attempt.took_hint)

  is_right = attempt.opened()?.verdict == :accepted
  Score {
    is_right,
    is_within_par: is_right and attempt.tried.size <= par,
    is_unaided: is_right and not attempt.took_hint,
  }
}

pub data Entry { batch: Int = 1, attempt: Attempt, best: Stars = 0 }

pub type Progress { pub tin: Tin = :peppermints, entries: Map<Tin, Entry> = Map() }
  // A tin's best never falls, and it rises only when that tin has been solved.
  claim every method {
    every tin: Tin {
      best_in(@entries, tin) == best_in(old @entries, tin)
        or (best_in(@entries, tin) > best_in(old @entries, tin)
          and is_solved(@entries[tin].attempt))
    }
  }

  // No change reaches two tins.
  claim every method {
    any changed: Tin {
      every other: Tin {
        other == changed or identical(@entries.get(other), old @entries.get(other))
      }
    }
  }

spec fn best_in(entries: Map<Tin, Entry>, tin: Tin) -> Int { entries.get(tin)?.best else 0 }

pub Entry is Json
pub Progress is Json

pub fn Progress.new() -> Progress {
  claim result.entries.is_empty()

  Progress {}
}

pub fn Progress.entry(self, tin: Tin) -> Entry {
  // Saved work comes back as it is, and a tin that hasn't been touched is a sealed batch 1.
  claim if @entries.get(tin) is some(saved) {
    identical(result, saved)
  } else {
    result.batch == 1 and result.best == 0 and result.attempt == Attempt(tin.contents(1))
  }

  @entries.get(tin) else Entry { attempt: Attempt(tin.contents(1)) }
}

pub fn Progress.total_stars(self) -> Int {
  claim result == Tin.all.sum(tin => best_in(@entries, tin))

  Tin.all.sum(tin => @entry(tin).best)
}

// Makes a change to the work on a tin, and keeps any stars that it earns.
pub fn Progress.work_on(edit self, tin: Tin, change: pure fn(edit Attempt)) {
  claim @entry(tin).best == max(old @entry(tin).best, stars_due(@entry(tin).attempt, tin.par()))

  // The work on every other tin is left alone.
  claim @tin == old @tin
  claim every other: Tin { other == tin or identical(@entry(other), old @entry(other)) }

  // No change that the page passes refills the tin, goes back on an opened one, or counts a short.
  spec earlier = old @entry(tin)
  claim @entry(tin).batch == earlier.batch
  claim identical(@entry(tin).attempt.inside(), earlier.attempt.inside())
  claim if earlier.attempt.is_open { identical(@entry(tin).attempt, earlier.attempt) }
  claim keeps_the_count(earlier.attempt, @entry(tin).attempt)
  claim counts_no_new_short(earlier.attempt, @entry(tin).attempt)

  var entry = @entry(tin)
  change(edit entry.attempt)
  entry.best = max(entry.best, score(entry.attempt, tin.par()).stars())
  @entries[tin] = entry
}

// Swaps an opened tin for a sealed one from the next batch. Unfinished work is never thrown away.
pub fn Progress.replace(edit self, tin: Tin) {
  spec earlier = old @entry(tin)
  claim if earlier.attempt.is_open {
    @entry(tin).batch == earlier.batch + 1
      and @entry(tin).attempt == Attempt(tin.contents(@entry(tin).batch))
  } else {
    identical(self, old self)
  }

  claim @tin == old @tin
  claim every other: Tin {
    other == tin or @entries.get(other) == old @entries.get(other)
  }

  entry = @entry(tin)
  if not entry.attempt.is_open { return }
  batch = entry.batch + 1
  @entries[tin] = Entry { batch, attempt: Attempt(tin.contents(batch)), best: entry.best }
}
