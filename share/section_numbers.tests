expect is_section_number(each("1", "12", "12-2", "12-2-10", "9999"))

expect not is_section_number(
  each("", "0", "07", "7-02", "7-", "-7", " 7", "+7", "７", "7a", "10000")
)

test "a branch number goes after its section, and before the next" {
  numbers: List<Text> = ["10", "2-10", "3", "2-2-2", "2", "2-2"]
  expect numbers.sorted_by(it => place_in_book(it)) == ["2", "2-2", "2-2-2", "2-10", "3", "10"]
}
