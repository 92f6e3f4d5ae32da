// What claims ask of a trace. The reduced trace has to answer each question as the recording does.
import ./cache { Color }

// How many misses there are under a coloring, leaving out the cold ones. It may only ask about one
// page's, or those that are blamed on one rival.
pub spec data Question { coloring: List<Color>, page: Int? = none, rival: Int? = none }

// Whether it asks about an access by `page`, whose line `evictor` has taken. If the line is still
// cached, that's the page itself.
pub spec fn Question.counts(self, page: Int, evictor: Int) -> Bool {
  evictor != page and (@page else page) == page and (@rival else evictor) == evictor
}

pub spec fn Question.about(self, page: Int) -> Question { Question { ..self, page } }

pub spec fn color_at(coloring: [Color], page: Int) -> Int { coloring.get(page) else 0 }

// The same pages share a color in both.
pub spec fn have_same_classes(first: [Color], second: [Color]) -> Bool {
  first.size == second.size and every i in 0..first.size {
    every j in 0..first.size { (first[i] == first[j]) == (second[i] == second[j]) }
  }
}
