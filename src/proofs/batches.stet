// Why what `apply` does with each change adds up to what `merge` claims of a batch. In each lemma,
// `first` is the notebook before the batch, and `before` and `after` are around its change `at`.
part of batches

// `progress` has just what the batch's first `count` changes have written and seen.
spec fn is_progress(
  progress: BatchProgress,
  first: [Cell],
  made: [Change],
  count: Int,
  author: Str,
) -> Bool {
  0 <= count <= made.size and every cell_id: Text {
    every id: Text {
      progress.written.has((cell_id, id))
          == any at in 0..count { made[at].writes(cell_id, id, author) }
        and if progress.unseen.has((cell_id, id)) {
          has_version(first, cell_id, id) and not has_seen(made[..count], cell_id, id, author)
        } else {
          not has_version(first, cell_id, id)
            or not any change in made { change.alters(cell_id) }
            or has_seen(made[..count], cell_id, id, author)
            or (id == versions.deletion_id and may_start_again(made[..count], cell_id, author))
        }
    }
  }
}

proof fn progress_follows(
  was: BatchProgress,
  now: BatchProgress,
  first: [Cell],
  before: [Cell],
  made: [Change],
  at: Size,
  author: Str,
) {
  require at < made.size and is_progress(was, first, made, at, author)
  require changes.is_noted(was, now, before, made[at], author)
  claim is_progress(now, first, made, at + 1, author)
}

proof fn unseen_versions_stay(
  now: BatchProgress,
  first: [Cell],
  before: [Cell],
  after: [Cell],
  made: [Change],
  at: Size,
  author: Str,
) {
  require at < made.size and is_progress(now, first, made, at + 1, author)
  require keeps_unseen_versions(first, before, made[..at], author)
  require changes.keeps_unseen(before, after, made[at], now)
  claim keeps_unseen_versions(first, after, made[..=at], author)
}

proof fn new_versions_stay(
  now: BatchProgress,
  before: [Cell],
  after: [Cell],
  made: [Change],
  at: Size,
  author: Str,
) {
  require at < made.size and has_new_versions(before, made[..at], author)
  require changes.keeps_unseen(before, after, made[at], now)
  require if made[at].new_version(author) is some(version) {
    has_version(after, made[at].cell_id(), version.id)
  }

  claim has_new_versions(after, made[..=at], author)
}

proof fn past_versions_go(
  was: BatchProgress,
  now: BatchProgress,
  first: [Cell],
  before: [Cell],
  after: [Cell],
  made: [Change],
  at: Size,
  author: Str,
) {
  require at < made.size
  require is_progress(was, first, made, at, author), is_progress(now, first, made, at + 1, author)
  require changes.replaces_seen(before, after, made[at], author, was, now)
  require changes.makes_nothing_up(before, after, made[at], author)
  claim if have_distinct_ids(after) and drops_what_it_went_past(first, before, made[..at], author) {
    drops_what_it_went_past(first, after, made[..=at], author)
  }
}
