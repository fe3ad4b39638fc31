// Why chains are followed to their end: all the names on one are given what its last name has.
part of species

// What a name leads to before any chain has been followed.
spec fn first_entry(rows: Map<Text, Row>, name: Text) -> (Text?)? {
  row = try rows.get(name)
  match row.status {
    :accepted => some(some(name))
    :withdrawn => some(none)
    :merged => none
  }
}

// Whether `current` has every name that isn't merged, and is right about each name that it has.
spec fn is_sound(rows: Map<Text, Row>, current: Map<Text, Text?>) -> Bool {
  (every name, row in rows {
    row.status is :merged or current.get(name) == first_entry(rows, name)
  })
    and every name, leads_to in current {
      rows.get(name) is some(row)
        and if row.status is :merged {
          current.get(row.target) == some(leads_to)
            and leads_to is some(accepted)
            and rows.get(accepted)?.status == :accepted
        }
    }
}
