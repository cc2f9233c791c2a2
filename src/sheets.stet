// Reads the CSV files that maps and reports come in.
import csv
import ./failures { Refused }
import ./regions { Name, Region, name_rule }
import ./tallies { Count, max_count }

pub const place_columns: List<Text> = ["state", "town", "place"]

pub type Line { reader: read csv.Reader }

// The sheet has to have just these columns, in any order.
pub fn read<T: Owned, E>(text: Str, columns: [Text], parse: fn(Line) -> T fails E) -> List<T> {
  // A file that's cut off in its last number would otherwise pass, with the wrong number.
  if not text.ends_with("\n") {
    fail Refused { message: "the input doesn't end with a newline, so it may be cut short" }
  }

  {
    var reader = csv.named_reader(text, ','), items = List<T>()
    if reader.names.sorted() != columns.sorted() {
      fail Refused { message: "the columns have to be {columns.join(",")}" }
    }

    while reader.next() { items.push(parse(Line { reader })) }

    items
  } catch csv.ParseError(e) {
    fail Refused { message: "{e}" }
  }
}

pub fn Line.refusal(self, reason: Str) -> Refused {
  Refused { message: "line {@reader.line}: {reason}" }
}

pub fn Line.cell(self, column: Str) -> Str {
  @reader.get(column) else panic("the header has every column that was asked for")
}

pub fn Line.count(self, column: Str) -> Count {
  if @cell(column).parse_digits(10) is some(number) and Count.of(number) is some(count) {
    return count
  }

  fail @refusal("{column} has to be a whole number from 0 to {max_count.with_commas()}")
}

pub fn Line.place(self) -> Region {
  var names = List<Name>()
  for column in place_columns {
    names.push(Name.of(@cell(column)) else fail @refusal("{column} has to be {name_rule}"))
  }

  Region { names }
}
