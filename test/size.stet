// Fails if the lists for the country's ten million ads grow past what README.md says they take.
import ../bench/common/country { Country }

const ad_count = 10_000_000
const most_megabytes = 980

fn main() {
  megabytes = Country(ad_count).index().list_bytes() / 1_000_000
  if megabytes > most_megabytes {
    panic("the lists take {megabytes} MB, which is more than {most_megabytes}")
  }
}
