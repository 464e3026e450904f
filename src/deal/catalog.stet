// What each journal is called, and whether the publisher sells it.

import ./request { Name, StartingStatus, Title, TitleId }

// Every title in the package is `on_offer`, and any other that's `on_offer` can be swapped in.
pub type Availability = on_offer | upcoming | elsewhere

pub data Journal { name: Name, availability: Availability }

pub type Catalog { pub readonly journals: Map<TitleId, Journal> }

pub fn Catalog.new(titles: [Title]) -> Catalog {
  Catalog {
    journals: Map.of(titles, title => {
      (title.id, Journal { name: title.name, availability: at_start(title.status) })
    }),
  }
}

table at_start(status: StartingStatus) -> Availability {
  :subscribed or :offered => :on_offer
  :upcoming               => :upcoming
  :elsewhere              => :elsewhere
}
