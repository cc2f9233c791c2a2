import ./regions { Region }

fn partial_page(take votes: List<Count>) -> Page {
  first = Page.for_place(Region { names: ["Ohio", "Dayton", "North"] }, ["Ada", "Bo"], 2000)
  first.with_report(Report { revision: 4, status: :partial, votes }) else panic("it's the first")
}

test "a polling place's table names its report" {
  expect table_text(partial_page([200, 1001])) == """
    Ohio/Dayton/North, version 1: revision 4, partial
           Version  Ada     Bo  Outstanding  Electorate
    Total           200  1,001          799       2,000
    Bo leads by 801, with 799 outstanding. The lead is secure.

    """
}

test "a lead that could become a tie isn't shown as secure" {
  page = partial_page([200, 1000])
  expect table_text(page)
    .ends_with("Bo leads by 800, with 800 outstanding. The lead could still change.\n")
  expect json_line(page).contains(`"lead":{"candidate":"Bo","margin":800,"is_secure":false}`)
  expect json_line(partial_page([200, 1001])).contains(`"margin":801,"is_secure":true}`)
}

test "a tie has no lead" {
  page = partial_page([1000, 1000])
  expect table_text(page).ends_with("Nobody leads, with 0 outstanding.\n")
  expect json_line(page).contains(`"lead":null`)
}

test "a name can't reverse the numbers beside it, or control the terminal" {
  name: Name = "a{each("\u{202e}", "\u{2028}", "\u{9b}", "\u{200e}", "\u{200f}", "\u{61c}")}b"
  town = Region { names: ["Ohio", name] }
  place = Page.for_place(town.child(name), [name], 120)
      .with_report(Report { revision: 1, status: :final, votes: [91] })
    else panic("it's the first")
  page = Page.for_parent(town, [name], Map.of_pairs([(name, place.row())]))
  expect table_text(page) == """
    Ohio/a\u{fffd}b, version 0
           Version  a\u{fffd}b  Outstanding  Electorate
    a\u{fffd}b          1   91            0         120
    Total            91            0         120
    a\u{fffd}b leads by 91, with 0 outstanding. The lead is secure.

    """
}

test "the list of pending places has commas in its counts, and names as tables have them" {
  name: Name = "a\u{202e}b"
  first = Page.for_place(Region { names: ["Ohio", "Dayton", name] }, [name, "Bo"], 5000)
  report = Report { revision: 2027, status: :final, votes: [1000, 0] }
  final = first.with_report(report) else panic("it's the first")
  place = final.with_report(Report { ..report, status: :partial }) else panic("it differs")
  expect backlog_text(place, Backlog { place_count: 1001, pending: [place] }) == """
    Ohio/Dayton/a\u{fffd}b, version 2: 1,000 of 1,001 final
    Ohio/Dayton/a\u{fffd}b: disputed at revision 2027, 4,000 outstanding
      final: a\u{fffd}b 1,000, Bo 0
      partial: a\u{fffd}b 1,000, Bo 0

    """
}
