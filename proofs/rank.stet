// The lemma that ties the ranks that the code compares to the PD2 rule.

part of rank

// Ranks follow PD2, and where it has no preference, the task that joined first goes first.
pub proof fn ranks_follow_pd2(a_id: TaskId, a: Window, b_id: TaskId, b: Window) {
  claim (Rank.of(a_id, a) < Rank.of(b_id, b))
    == (goes_first(a, b) or (not goes_first(b, a) and a_id < b_id))
}
