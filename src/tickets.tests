const header = "id,people_affected,manual_priority,staff_priority,text\n"

test "a ticket's text is kept byte for byte" {
  expect parse("{header}a,3,low,high,\" Hi,\r\n> \"\"x\"\"\"\nb,0,,,\n") == [
    Ticket {
      id: "a",
      text: " Hi,\r\n> \"x\"",
      people_affected: 3,
      manual_priority: :low,
      staff_priority: :high,
    },
    Ticket { id: "b", text: "", people_affected: 0 },
  ]
}

test "staff judgments may be left out, but priorities set by hand may not" {
  expect parse("text,id,manual_priority,people_affected,owner\nhi,a,,1,Ann\n").size == 1
  expect parse("id,people_affected,manual priority,text\na,1,high,hi\n") fails csv.RecordError {
    column: "manual_priority",
    ..,
  }
}

test "a subject is kept byte for byte, and an empty cell is none" {
  export = "subject,{header} Hi ,a,1,,,\n,b,1,,,\n\"\",c,1,,,\n ,d,1,,,\n"
  expect parse(export).map(ticket => ticket.subject) == [" Hi ", none, none, " "]
}

test "a cell that makes no sense is refused" {
  expect parse("{header} ,1,,,hi") fails csv.RecordError { column: "id", line: 2, .. }
  expect parse("{header}a,{each("-1", "", "many")},,,hi") fails csv.RecordError {
    column: "people_affected",
    ..,
  }

  expect parse("{header}a,1,top,,hi") fails csv.RecordError { column: "manual_priority", .. }
  expect parse("{header}a,1,,top,hi") fails csv.RecordError { column: "staff_priority", .. }
  expect parse("{header}a,1,,,hi\na,1,,,ho") fails DuplicateId { id: "a" }
}
