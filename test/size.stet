// Fails if the lists for the country's ten million ads grow past what README.md says they take.
import nearads { Builder }
import parallel
import ../bench/common/country { Country }

const ad_count = 10_000_000
const batch_size = 20_000
const most_megabytes = 980

fn main() {
  country = Country(ad_count)
  var builder = Builder()
  for first in 0..ad_count by batch_size {
    for ad in parallel.filled_by(batch_size, i => country.ad(first + i)) {
      builder.add(ad.id, ad.at, ad.words.words().list())
    }
  }

  megabytes = builder.build().list_bytes() / 1_000_000
  if megabytes > most_megabytes {
    panic("the lists take {megabytes} MB, which is more than {most_megabytes}")
  }
}
