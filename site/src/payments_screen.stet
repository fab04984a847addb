// Whom the publisher owes, and whom it has paid.
import avatar { Avatar }
import calls { Seen }
import locale
import extra/data_table { column }
import widgets/dialog
import ../../src/payments { Debt, OwedFee, PaidFee, Payee }
import ./formats { dollars }
import ./layout { Shell, Stat }

view PaymentsScreen() at "/payments" in Shell {
  live payees = await Server.payments.owed()
  live paid = await Server.payments.paid()
  live owed = @payees.flat_map(payee => payee.debt.fees)

  <title>"Payments"</title>
  <hgroup>
    <h1>"Payments"</h1>
    <p>"Pay each tester in your usual way, and then record it here."</p>
  </hgroup>
  <dl class="stats">
    <Stat label="Owed">{dollars(@owed.sum(fee => fee.amount))}</Stat>
    <Stat label="Testers waiting">"{@payees.size}"</Stat>
    <Stat label="Paid so far">{dollars(@paid.sum(fee => fee.amount))}</Stat>
  </dl>
  <h2>"To pay"</h2>
  if @payees.is_empty() {
    <p class="empty">"Nobody is owed anything."</p>
  } else {
    <div class="board">
      for payee in @payees key payee.debt.tester_id { <PayeeCard payee={payee}/> }
    </div>
  }
  <PaidTable paid={@paid}/>
}

view PayeeCard(payee: Payee) {
  live total = dollars(payee.debt.fees.sum(fee => fee.amount))

  // The card may change while the question is open, so this keeps the fees that it asked about.
  fn settle(take fees: List<OwedFee>) {
    question = "Have you paid {payee.name} {dollars(fees.sum(fee => fee.amount))}?"
    detail = "That's for {locale.list(fees.map(fee => fee.title))}. This can't be undone."
    debt = Debt { tester_id: payee.debt.tester_id, fees }
    if await dialog.confirm(question, detail: detail, accept: "Yes, it's paid") {
      await Server.payments.settle(Seen.of(debt))
    }
  }

  <div class="card stack payee">
    <div class="row">
      <Avatar name={payee.name}/>
      <div><h3>{payee.name}</h3><small>{payee.email}</small></div>
    </div>
    <ul class="list">
      for fee in payee.debt.fees {
        <li><div>{fee.title}</div><span>{dollars(fee.amount)}</span></li>
      }
    </ul>
    <button on.click={await settle(payee.debt.fees)}>"Mark {@total} as paid"</button>
  </div>
}

view PaidTable(paid: List<PaidFee>) {
  live columns = [
    column("tester", "Tester"),
    column("title", "Recipe"),
    column("paid_at", "Date"),
    column("editor", "Recorded by"),
    column("amount", "Fee", numeric: true),
  ]
  live table = data_table.table(paid, fee => fee.id, @columns, default_sort: "-paid_at")

  <header><h2>"Paid"</h2><data_table.Search table={@table} label="Search payments"/></header>
  <data_table.Table table={@table} label="Paid fees" empty="No fees have been paid yet.">
    view cell(fee, field) {
      match field {
        "paid_at" => "{locale.moment_date(fee.paid_at)}"
        "amount" => "{dollars(fee.amount)}"
        else => "{@table.cell_text(fee, field)}"
      }
    }
  </data_table.Table>
  <data_table.Footer table={@table}/>
}
