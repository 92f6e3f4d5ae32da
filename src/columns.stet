// What one column of a trace costs (see pieces.stet), with nothing folded. Claims measure both ways
// of counting against this.
import ./cache { Color }
import ./questions { Question, color_at }
import ./recordings { Page }

// It stands for the evictor of a line that has never been cached.
pub const unseen = -1

// Follows one page's line over an access. The *evictor* is the page that took the line's place, or
// the page itself while it's cached.
pub spec fn next_evictor(coloring: [Color], page: Int, evictor: Int, accessed: Int) -> Int {
  is_displaced = evictor == page and color_at(coloring, accessed) == color_at(coloring, page)
  if accessed == page or is_displaced { accessed } else { evictor }
}

pub spec fn evictor_after(pages: [Page], coloring: [Color], page: Page) -> Int {
  claim (result == unseen) == not pages.has(page)

  last = pages.last() else return unseen
  next_evictor(coloring, page, evictor_after(pages[..pages.size - 1], coloring, page), last)
}

pub spec fn cold_misses(pages: [Page]) -> Int {
  last = pages.last() else return 0
  earlier = pages[..pages.size - 1]
  cold_misses(earlier) + Int(not earlier.has(last))
}

// The other misses that a question asks about.
pub spec fn cost(pages: [Page], question: Question) -> Int {
  claim result >= 0

  last = pages.last() else return 0
  earlier = pages[..pages.size - 1]
  evictor = evictor_after(earlier, question.coloring, last)
  cost(earlier, question) + Int(evictor != unseen and question.counts(last, evictor))
}

pub proof fn one_more(pages: [Page], next: Page, question: Question) {
  spec evictor = evictor_after(pages, question.coloring, next)
  claim cold_misses(pages + [next]) == cold_misses(pages) + Int(evictor == unseen)
  claim cost(pages + [next], question)
    == cost(pages, question) + Int(evictor != unseen and question.counts(next, evictor))
  claim every page: Page {
    evictor_after(pages + [next], question.coloring, page)
      == next_evictor(question.coloring, page, evictor_after(pages, question.coloring, page), next)
  }
}

// Leaves out each item that's the same as the one before it.
pub spec fn squeezed<T: Exact + Equal>(items: [T]) -> [T] {
  claim result.size <= items.size and (result.size == 0) == (items.size == 0)
  claim items.size == 0 or result[result.size - 1] == items[items.size - 1]

  if items.size <= 1 { return items }
  (earlier, last) = (items[..items.size - 1], items[items.size - 1])
  if earlier[earlier.size - 1] == last { squeezed(earlier) } else { squeezed(earlier) + [last] }
}

// An access that follows another to the same page always hits.
pub proof fn repeats_are_free(pages: [Page], question: Question) {
  claim cost(squeezed(pages), question) == cost(pages, question)
  claim cold_misses(squeezed(pages)) == cold_misses(pages)
  claim every page: Page {
    evictor_after(squeezed(pages), question.coloring, page)
      == evictor_after(pages, question.coloring, page)
  }

  if pages.size > 1 { repeats_are_free(pages[..pages.size - 1], question) }
}

pub proof fn squeeze_one_more<T: Exact + Equal>(items: [T], next: T) {
  claim squeezed(items + [next])
    == if items.size > 0 and items[items.size - 1] == next {
      squeezed(items)
    } else {
      squeezed(items) + [next]
    }
}

pub proof fn squeeze_join<T: Exact + Equal>(first: [T], second: [T]) {
  claim second.size == 0 or squeezed(second)[0] == second[0]
  claim squeezed(first + second)
    == squeezed(first)
      + if first.size > 0 and second.size > 0 and first[first.size - 1] == second[0] {
        squeezed(second)[1..]
      } else {
        squeezed(second)
      }

  if second.size > 0 {
    (earlier, last) = (second[..second.size - 1], second[second.size - 1])
    squeeze_join(first, earlier)
  }
}

pub proof fn squeezing_loses_none(keys: [u64], key: u64) {
  claim squeezed(keys).has(key) == keys.has(key)

  if keys.size > 1 { squeezing_loses_none(keys[..keys.size - 1], key) }
}
