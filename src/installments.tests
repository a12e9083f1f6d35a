test "a receipt from before rides had numbers is for ride 1" {
  expect json.decode<Collected>(`{"date":"2027-03-01"}`).ride == 1
}
