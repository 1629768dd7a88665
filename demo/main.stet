// Searches a few ads around Recife from Marco Zero, two to a page. The arguments are the words to
// look for, with a - before any to exclude. With none, it looks for a used blue bicycle.
import nearads { Builder, Coordinate, Cursor, Point, Query }

data RecifeAd { district: Text, latitude: F64, longitude: F64, title: Text }

const ads: List<RecifeAd> = [
  ad_in("Boa Viagem", -8.1196, -34.8986, "Used blue bicycle with a basket"),
  ad_in("Boa Vista", -8.0593, -34.8886, "Blue bicycle used twice"),
  ad_in("Casa Forte", -8.0350, -34.9190, "Used blue racing bicycle"),
  ad_in("Derby", -8.0567, -34.8994, "Used red bicycle"),
  ad_in("Graças", -8.0453, -34.9011, "Used blue sofa"),
  ad_in("Olinda", -8.0089, -34.8553, "Used blue cargo bicycle"),
  ad_in("Pina", -8.0931, -34.8836, "New blue bicycle"),
  ad_in("Santo Amaro", -8.0480, -34.8810, "Used blue bicycle with a broken chain"),
]

fn ad_in(district: Str, latitude: F64, longitude: F64, title: Str) -> RecifeAd {
  RecifeAd { district, latitude, longitude, title }
}

// Lays a grid of one-meter cells over the world, which is true to scale at Recife's latitude.
fn cell_at(latitude: F64, longitude: F64) -> Point {
  meters_per_degree = 111_195.0
  shrink = (-8.05).to_radians().cos()
  Point {
    x: coordinate((longitude + 180.0) * meters_per_degree * shrink),
    y: coordinate((latitude + 90.0) * meters_per_degree),
  }
}

fn coordinate(meters: F64) -> Coordinate {
  Coordinate(meters.round().to_int() else panic("the place isn't on Earth"))
}

fn main() {
  var builder = Builder()
  for id, ad in ads {
    title = ad.title.lower_ascii()
    builder.add(id, cell_at(ad.latitude, ad.longitude), title.words().list())
  }

  index = builder.build()

  var terms = Env.args().map(argument => "{argument}".lower_ascii())
  if terms.is_empty() { terms = ["used", "blue", "bicycle", "-broken"] }
  var query = Query { near: cell_at(-8.0631, -34.8711) }
  for term in terms {
    if term.strip_prefix("-") is some(word) {
      query.without.push(word)
    } else {
      query.words.push(term)
    }
  }

  var cursor: Cursor? = none
  loop {
    page = index.search(query, 2, after: cursor)
    if page.hits.is_empty() { Console.print("No ads match.") }
    for hit in page.hits {
      ad = ads[hit.id]
      kilometers = F64(hit.squared_distance).sqrt() / 1000.0
      Console.print("{kilometers.to_fixed(1)} km  {ad.title} ({ad.district})")
    }

    next = page.next else break
    Console.print("-- next page: {next}")
    cursor = next
  }
}
