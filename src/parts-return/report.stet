// Lays a plan out as tables, for people to read.
import parts_return { Credit, Money, Outlook, Plan, ReturnList, Shortage, Transfer }
import unicode { Align }

pub fn report(plan: Plan) -> Text {
  var sections: List<Text> = ["Plan for {plan.today}\n", transfers_section(plan.transfers)]
  for list in plan.return_lists { sections.push(returns_section(list)) }
  sections.push(credits_section(plan.credits))
  if plan.outlook is some(outlook) {
    sections.push(leftovers_section(outlook))
    sections.push(shortages_section(outlook.shortages))
  }

  sections.join("\n")
}

fn transfers_section(transfers: [Transfer]) -> Text {
  rows: List<List<Text>> = transfers.map(each => [each.from, each.to, each.part, "{each.units}"])
  "Transfers\n{table_of(["From", "To", "Part"], ["Units"], rows)}"
}

fn returns_section(list: ReturnList) -> Text {
  var title =
    "Returns to {list.supplier}: {money(list.used)} of the {money(list.allowance)} allowed"
  if list.earlier > 0 { title += ", after {money(list.earlier)} earlier" }
  lines: List<List<Text>> = list.returns.map(line => [
    line.branch,
    line.part,
    "{line.return_by}",
    "{line.packs}",
    "{line.units}",
    money(line.cost),
    money(line.fee),
    money(line.credit),
  ])

  // The title goes through a table too, which keeps a name from adding lines or escape codes.
  var section = unicode.format_table([[title]], [])
  section += table_of(
    ["Branch", "Part", "Return by"],
    ["Packs", "Units", "Cost", "Fee", "Credit"],
    lines,
  )
  if not list.shares.is_empty() { section += "\n" + shares_table(list) }
  section
}

fn shares_table(list: ReturnList) -> Text {
  if list.earlier == 0 {
    rows: List<List<Text>> =
      list.shares.map(share => [share.branch, money(share.earned), money(share.used)])
    return table_of(["Branch"], ["Earned", "Used"], rows)
  }

  rows: List<List<Text>> = list.shares.map(share => [
    share.branch,
    money(share.earned),
    money(share.earlier),
    money(share.used),
  ])
  table_of(["Branch"], ["Earned", "Earlier", "Used"], rows)
}

fn credits_section(credits: [Credit]) -> Text {
  rows: List<List<Text>> =
    credits.map(each => [each.branch, money(each.cost), money(each.fee), money(each.credit)])
  "Credits\n{table_of(["Branch"], ["Cost", "Fee", "Credit"], rows)}"
}

fn leftovers_section(outlook: Outlook) -> Text {
  lines: List<List<Text>> = outlook.leftovers.map(line => [
    line.supplier,
    line.reason.name,
    line.branch,
    line.part,
    if line.return_by is some(day) { "{day}" } else { "" },
    "{line.units}",
    money(line.cost),
  ])

  totals: List<List<Text>> = outlook.totals.map(total => [
    total.supplier,
    money(total.lapsing),
    money(total.waiting),
    money(total.loose),
    money(total.expired),
    money(total.no_credit),
  ])

  var section = "Left over, with the next plan on {outlook.next_plan}\n"
  section += table_of(
    ["Supplier", "Reason", "Branch", "Part", "Return by"],
    ["Units", "Cost"],
    lines,
  )
  section += "\n"
  section + table_of(["Supplier"], ["Lapsing", "Waiting", "Loose", "Expired", "No credit"], totals)
}

fn shortages_section(shortages: [Shortage]) -> Text {
  rows: List<List<Text>> = shortages.map(line => [
    line.supplier,
    line.branch,
    line.part,
    "{line.units}",
    "{line.below_minimum}",
  ])
  "Still short\n{table_of(["Supplier", "Branch", "Part"], ["Units", "Below minimum"], rows)}"
}

// Returns an indented table, whose columns of words come before its columns of numbers.
fn table_of(words: [Text], numbers: [Text], rows: [List<Text>]) -> Text {
  if rows.is_empty() { return "  None\n" }
  alignments = List.filled(words.size, Align.left) + List.filled(numbers.size, Align.right)
  unicode.format_table([words + numbers] + rows, alignments)
    .lines()
    .map(line => "  {line}\n")
    .join("")
}

fn money(amount: Money) -> Text { amount.text().with_commas() }
