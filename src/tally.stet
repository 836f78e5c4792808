// All that one snapshot of one region has said about its claims.
import ./marks { Mark, Marks }
import ./refusal { Refusal }
import ./terms { Amount, Count, End, SnapshotId }

// Asking for every percentile, to a hundredth, takes under 400,000 however the claims are spread.
// Each other set of portfolios that's searched can take as many again.
pub const max_marks = 500_000

// With more, each answer copies and shifts more of them. With fewer, merges come more often.
const max_recent = 4_096

// Every ANSWER works on a copy of its tally. So that this takes no longer for a snapshot that has
// given many counts, new marks go in a short list, and only a merge copies the long one.
pub type Tally {
  pub readonly snapshot: SnapshotId,
  pub readonly claim_count: Count,
  merged: Frozen<Marks>,
  recent: Marks,
}
  claim every mark in @marks() { mark.below <= @claim_count }
  claim @merged.fits_with(@recent)
  claim @marks().size <= max_marks

pub spec fn Tally.marks(self) -> [Mark] { @merged.list + @recent.list }

pub spec fn contradicts(a: Mark, b: Mark) -> Bool {
  (a.amount <= b.amount and a.below > b.below) or (a.amount >= b.amount and a.below < b.below)
}

// Whether `answer` can't be true together with the snapshot's size and its answers so far.
spec fn Tally.rules_out(self, answer: Mark) -> Bool {
  answer.below > @claim_count or any mark in @marks() { contradicts(answer, mark) }
}

// Whether the size and the answers leave `count` as the only possible number below `amount`.
pub spec fn Tally.settles(self, amount: Int, count: Int) -> Bool {
  (count == 0 or any mark in @marks() { mark.amount <= amount and mark.below == count })
    and (count == @claim_count
      or any mark in @marks() { mark.amount >= amount and mark.below == count })
}

pub spec fn count_below(claims: [Int], amount: Int) -> Int { claims.count(it => it < amount) }

// Whether a region that holds `claims` has told the truth so far.
pub spec fn Tally.is_true_of(self, claims: [Int]) -> Bool {
  @claim_count == claims.size
    and every mark in @marks() { mark.below == count_below(claims, mark.amount) }
}

pub fn Tally.new(snapshot: SnapshotId, claim_count: Count) -> Tally {
  claim result.snapshot == snapshot and result.claim_count == claim_count
  claim result.marks().is_empty()

  // It takes nothing for granted about the claims, apart from how many there are.
  claim every claims: List<Int> {
    if claims.size == claim_count { result.is_true_of(claims) }
  }

  Tally { snapshot, claim_count, merged: Frozen.of(Marks.new()), recent: Marks.new() }
}

// The number of counts that the snapshot may still give.
pub fn Tally.counts_left(self) -> Size {
  claim result == 500_000 - @marks().size

  max_marks - @merged.list.size - @recent.list.size
}

// Returns the fewest and the most claims that can be below `amount`. It's inline because a busy
// server spends most of its time here.
inline fn Tally.bounds(self, amount: Amount) -> (Count, Count) {
  // The latest counts are looked up the most, and the long list is seldom in the processor's cache.
  (fewest, most) = @recent.bounds(amount, @claim_count)
  if fewest == most { return (fewest, most) }
  (merged_fewest, merged_most) = @merged.bounds(amount, @claim_count)
  (max(fewest, merged_fewest), min(most, merged_most))
}

// Returns the number of claims below `amount`, or none if the region would have to be asked. It's
// known without asking if the counts on both sides are the same.
pub fn Tally.known_below(self, amount: Amount) -> Count? {
  claim if result is some(count) { @settles(amount, count) }
  claim if result is none {
    every count: Count { not @settles(amount, count) }
  }

  (fewest, most) = @bounds(amount)
  if fewest == most { most } else { none }
}

// Once the count at 0 is known, only a claim below 0 leaves a negative amount to ask about.
pub proof fn negative_question_needs_negative_claim(tally: Tally) {
  claim every amount: Amount {
    if amount < 0 and tally.known_below(0) is not none and tally.known_below(amount) is none {
      tally.marks().any(mark => mark.amount <= 0 and mark.below > 0)
    }
  }
}

// Whether the answers so far show that some claim lies beyond this end of the range.
pub fn Tally.has_counted_beyond(self, end: End) -> Bool {
  count = @known_below(end.amount) else return false
  match end {
    :bottom => count > 0
    :top => count < @claim_count
  }
}

pub fn Tally.record(edit self, answer: Mark) fails Refusal {
  // An answer is called a contradiction exactly when it contradicts the size or an earlier answer.
  claim (fails :contradiction) == (old self).rules_out(answer)
  claim if (old self).marks().size < max_marks { succeeds or fails :contradiction }
  claim if fails { identical(self, old self) }

  // Nothing is forgotten or made up.
  claim @snapshot == old @snapshot and @claim_count == old @claim_count
  claim if succeeds { @marks().has(answer) }
  claim every mark in (old self).marks() { @marks().has(mark) }
  claim every mark in @marks() { mark == answer or (old self).marks().has(mark) }

  (fewest, most) = @bounds(answer.amount)
  if not (fewest <= answer.below <= most) { fail Refusal.contradiction }
  if fewest == most and (@merged.has_amount(answer.amount) or @recent.has_amount(answer.amount)) {
    return
  }

  if @counts_left() == 0 { fail Refusal.full }
  @recent.insert(answer)
}

fn Tally.with_recent_merged(self) -> Tally {
  claim result.adds_to(self, []) and result.marks().size == @marks().size

  Tally { ..self, merged: Frozen.of(@merged.merged_with(@recent)), recent: Marks.new() }
}

// Whether this is `earlier` with `answers` added, and nothing else changed.
pub spec fn Tally.adds_to(self, earlier: Tally, answers: [Mark]) -> Bool {
  @snapshot == earlier.snapshot
    and @claim_count == earlier.claim_count
    and (every mark in earlier.marks() { @marks().has(mark) })
    and (every answer in answers { @marks().has(answer) })
    and (every mark in @marks() { earlier.marks().has(mark) or answers.has(mark) })
}

// Whether this is the same snapshot as `earlier`, and still knows each count that was known then.
pub spec fn Tally.knows_all_of(self, earlier: Tally) -> Bool {
  @snapshot == earlier.snapshot and @claim_count == earlier.claim_count and every amount: Amount {
    earlier.known_below(amount) is none or @known_below(amount) == earlier.known_below(amount)
  }
}

pub proof fn answers_keep_known_counts(earlier: Tally, later: Tally, answers: [Mark]) {
  require later.adds_to(earlier, answers)

  claim later.knows_all_of(earlier)
}

// Whether one of `answers` contradicts another of them, an earlier one or the snapshot's size.
pub spec fn Tally.is_contradicted_by(self, answers: [Mark]) -> Bool {
  any answer in answers {
    @rules_out(answer) or any mark in answers { contradicts(answer, mark) }
  }
}

pub fn Tally.with_answers(self, answers: [Mark]) -> Tally fails Refusal {
  claim if succeeds {
    result.adds_to(self, answers) and not @is_contradicted_by(answers)
  }

  claim if fails :contradiction { @is_contradicted_by(answers) }
  claim if @marks().size + answers.size <= max_marks { succeeds or fails :contradiction }

  // A merge comes first, so that these answers are in the short list while they're looked up.
  var next = if @recent.list.size < max_recent { copy self } else { @with_recent_merged() }
  for done, answer in answers {
    invariant next.adds_to(self, answers[..done]) and next.marks().size <= @marks().size + done

    next.record(answer)
  }

  next
}

// Truthful answers never contradict each other, or earlier ones that were truthful.
pub proof fn truth_is_never_refused(tally: Tally, claims: [Int], answers: [Mark]) {
  require tally.is_true_of(claims)
  require every answer in answers { answer.below == count_below(claims, answer.amount) }

  claim not tally.is_contradicted_by(answers)
}

pub proof fn truthful_answers_keep_it_true(
  earlier: Tally,
  later: Tally,
  claims: [Int],
  answers: [Mark],
) {
  require earlier.is_true_of(claims), later.adds_to(earlier, answers)
  require every answer in answers { answer.below == count_below(claims, answer.amount) }

  claim later.is_true_of(claims)
}

// A count that's worked out from truthful answers is the one that the region would have given.
pub proof fn settled_count_is_true(tally: Tally, claims: [Int], amount: Int, count: Int) {
  require tally.is_true_of(claims), tally.settles(amount, count)

  claim count == count_below(claims, amount)
}
