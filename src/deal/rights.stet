// The volumes that the library owns for good.
//
// They're kept by title id and apart from the catalog, so nothing that happens to a journal can
// reach them. In particular a merger doesn't pool them: owning one journal's 2010 volume gives no
// right to the 2010 volume of the journal that it merges with.

import ./request { Title, TitleId }
import ./years { Span, Year, YearSet, covers }

pub type Rights { volumes: Map<TitleId, YearSet> = Map() }

pub spec fn Rights.owns(self, title: TitleId, year: Int) -> Bool {
  @volumes.get(title) is some(owned) and covers(owned.spans, year)
}

pub spec fn was_bought(titles: [Title], id: TitleId, year: Int) -> Bool {
  any title in titles { title.id == id and covers(title.owned, year) }
}

// Starts with the `owned` volumes. They were bought outside the contract, and may be of its years.
pub fn Rights.new(titles: [Title]) -> Rights {
  claim every id: TitleId {
    every year: Int { result.owns(id, year) == was_bought(titles, id, year) }
  }

  var rights = Rights {}
  for row, title in titles {
    for at, span in title.owned {
      invariant every id: TitleId {
        every year: Int {
          rights.owns(id, year)
            == (was_bought(titles[..row], id, year)
              or (id == title.id and covers(title.owned[..at], year)))
        }
      }

      rights.add(title.id, span)
    }
  }

  rights
}

pub fn Rights.add(edit self, title: TitleId, span: Span) {
  claim every other: TitleId {
    every year: Int {
      @owns(other, year)
        == ((old self).owns(other, year) or (other == title and span.first <= year <= span.last))
    }
  }

  @volumes.get_or_insert(title, YearSet.of([])).add(span)
}

pub fn Rights.spans(self, title: TitleId) -> List<Span> {
  claim every year: Int { covers(result, year) == @owns(title, year) }

  if @volumes.get(title) is some(owned) { owned.spans } else { [] }
}
