// Why following `next` neither skips nor repeats a call.
part of paging

// One page as a reader got it. `all` has the calls that matched at that time.
pub spec data Seen { shown: List<Place>, next: Place?, all: List<Place>, after: Place?, limit: Int }

// Whatever else changes while a reader follows `next` to the end, a call that keeps its place and
// matches throughout is on exactly one page, unless they began after it.
pub proof fn none_is_skipped_or_repeated(pages: [Seen], steady: Place) {
  require pages.size > 0, pages[pages.size - 1].next is none
  require every it in pages {
    is_page(it.shown, it.next, it.all, it.after, it.limit) and it.all.has(steady)
  }

  require every i in 1..pages.size {
    pages[i].after is not none and pages[i].after == pages[i - 1].next
  }

  claim pages.count(it => it.shown.has(steady))
    == if follows(steady, pages[0].after) { 1 } else { 0 }

  if pages.size > 1 { none_is_skipped_or_repeated(pages[1..], steady) }
}
