test "a class list has a name on each line" {
  expect read("Ann Lee\n\nLee, Bo <bo@example.edu>\ncy@example.edu,Cy") == [
    Response { name: "Ann Lee" },
    Response { name: "Lee, Bo", email: "bo@example.edu" },
    Response { name: "Cy", email: "cy@example.edu" },
  ]
}

test "no part of an address is left in a name, even if another address lies within it" {
  addresses = [each("di@x.edu", "odi@x.edu"), each("di@x.edu", "odi@x.edu", "di@x.edu.au")]
  expect read("Di {addresses.join(" ")}")[0].name == "Di"
}
