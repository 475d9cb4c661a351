import bytes { Bytes }
import hierarchy { Fact, Link, Merge, Period, Refusal }
import json { Json }
import ./helpers { Org, between, co, refusal, refused, since }

fn merge(source: Str, target: Str, period: Period<Int>) -> Merge<Text, Int> {
  Merge { source, target, period }
}

fn load_refusal(org: Org, merges: [Merge<Text, Int>]) -> Refusal<Text, Int>? {
  refused(() => { _ = Org.from_links(org.links(), merges) })
}

test "merges are listed as rows, which are joined where they touch and have the same target" {
  var org = co()
  org.merge("East", "South", 2028)
  org.merge("East", "North", 2026)
  org.merge("East", "North", 2024)
  expect org.merges()
    == [merge("East", "North", between(2024, 2028)), merge("East", "South", since(2028))]
}

test "one merge after another survives a save and a load, also with the rows reversed" {
  var org = co()
  org.merge("South", "East", 2028)
  org.merge("North", "South", 2026)
  loaded = if each(false, true) {
    Org.from_links(org.links().reversed(), org.merges().reversed())
  } else {
    Org.from_links(org.links(), org.merges())
  }

  expect loaded.periods_under("Lyon", "South") == [between(2026, 2028)]
  expect loaded.periods_under("Lyon", "East") == [since(2028)]
  expect [2025, 2026, 2028].filter_map(year => loaded.successor("North", year))
    == ["North", "South", "East"]
  sale = Fact<Text, Int, Int> { node: "North", date: 2024, amount: 100 }
  expect loaded.totals([sale], :on(2029)).own("East") == 100
}

test "a merge loads after its target has closed, but not while its source is alive" {
  var org = co()
  org.merge("East", "South", 2026)
  org.remove("South", since(2030))
  expect Org.from_links(org.links(), org.merges()).merges() == [merge("East", "South", since(2026))]
  expect load_refusal(org, [merge("East", "South", since(2025))])
    == refusal(:already_alive("East"), between(2025, 2026))
}

test "a merge loads even if its source and its target have no life left" {
  var org = co()
  org.merge("East", "South", 2020)
  org.remove("South", since(2020))
  var loaded = Org.from_links(org.links(), org.merges())
  loaded.add("South", "Co", since(2030))
  expect loaded.successor("East", 2029) is none and loaded.successor("East", 2030) == "South"
}

test "merges that overlap or lead in a circle don't load" {
  expect load_refusal(co(), [merge("a", "Co", since(2022)), merge("a", "Co", between(2020, 2023))])
    == refusal(:already_merged("a"), between(2022, 2023))
  expect load_refusal(co(), [merge("a", "a", since(2020))])
    == refusal(:merge_cycle("a", "a"), since(2020))
  expect load_refusal(co(), [
    merge("c", "a", since(2022)),
    merge("a", "b", between(2020, 2024)),
    merge("b", "c", since(2020)),
  ]) == refusal(:merge_cycle("c", "a"), between(2022, 2024))
  expect "{refusal(:already_merged("a"), since(2020))}" == "a is already merged from 2020 on"
}

data Saved { links: List<Link<Text, Int>>, merges: List<Merge<Text, Int>> = [] }
Saved is Json, Bytes

test "merges can be saved as JSON or bytes, and links that were saved without any still load" {
  var org = co()
  org.merge("North", "South", 2026)
  saved = Saved { links: org.links(), merges: org.merges() }
  expect json.decode<Saved>(json.encode(saved)) == saved
  expect bytes.try_decode<Saved>(bytes.encode(saved)) == saved

  older =
    json.decode<Saved>(`{"links":[{"node":"Co","parent":null,"period":{"start":2020,"end":null}}]}`)
  expect Org.from_links(older.links, older.merges).successor("Co", 2020) == "Co"
}
