// Where in the browser's storage a logbook may be.
import page { StorageArea }

pub data Place { area: StorageArea, key: Text }

pub const logbook_key = "logbook"

// The :unsent area outlasts a browser that's killed.
pub const current = Place { area: :unsent, key: logbook_key }

// An earlier version of the page kept its logbook here.
pub const earlier = Place { area: :local, key: logbook_key }

pub fn Place.text(self) -> Text? { Storage.get(@area, @key) }

// The logbook that the page goes by. The earlier one stands in until the first change is saved.
pub fn in_use() -> Place {
  if current.text() is none { earlier } else { current }
}

// Each place that has a logbook, or a text that was set aside from one.
//
// A slot copies a text that it can't read to "logbook.unread", "logbook.unread.2" and so on before
// it saves over it, and doesn't save if there's no room for the copy.
pub fn all() -> List<Place> {
  [current.area, earlier.area].flat_map(
    area => Storage.keys(area)
      .filter(key => key == logbook_key or key.starts_with("{logbook_key}.unread"))
      .map(key => Place { area, key })
  )
}
