import ../samples { march }

test "an empty section says so, and a name can't add lines" {
  list = ReturnList {
    supplier: "Acme\nCredits",
    allowance: 1234.50,
    used: 0,
    shares: [],
    returns: [],
  }

  plan = Plan { today: march(20), transfers: [], return_lists: [list], credits: [] }
  expect report(plan) == """
    Plan for 2027-03-20

    Transfers
      None

    Returns to Acme\u{fffd}Credits: 0.00 of the 1,234.50 allowed
      None

    Credits
      None

    """
}
