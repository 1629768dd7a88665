import ./terms { Term, ad_count, filter_of, numbers_where, sample_lists }

test "merged checks keep the same ads as separate ones" (words: List<Term>, without: List<Term>) {
  lists = sample_lists()
  filter = filter_of(lists, words.first_items(2), without) else return
  var merged = numbers_where(_ => true), separate = numbers_where(_ => true)
  apply_merged(filter.checks, edit merged, ad_count)
  for check in filter.checks { check.apply(edit separate, proof_only(ad_count)) }
  expect merged == separate
}
