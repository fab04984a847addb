// Whom the publisher owes, and whom it has paid.
import avatar { Avatar }
import calls { Seen }
import locale
import extra/data_table { column }
import widgets/dialog
import ../../src/payments { Debt, NamedFee, PaidFee, Payee }
import ./formats { dollars }
import ./layout { Shell, Stat }

fn total_of(owed: [NamedFee]) -> Text { dollars(owed.sum(it => it.fee.amount)) }

view PaymentsScreen() at "/payments" in Shell {
  live payees = await Server.payments.owed()
  live paid = await Server.payments.paid()
  live owed = @payees.flat_map(payee => payee.owed)

  // A copy of the fees that are being asked about, since their card may change or go meanwhile.
  var confirming: Payee? = none

  fn settle(take seen: Seen<Debt>) {
    @confirming = none
    await Server.payments.settle(seen)
  }

  <title>"Payments"</title>
  <hgroup>
    <h1>"Payments"</h1>
    <p>"Pay each tester in your usual way, and then record it here."</p>
  </hgroup>
  <dl class="stats">
    <Stat label="Owed">{total_of(@owed)}</Stat>
    <Stat label="Testers waiting">"{@payees.size}"</Stat>
    <Stat label="Paid so far">{dollars(@paid.sum(fee => fee.amount))}</Stat>
  </dl>
  <h2>"To pay"</h2>
  if @payees.is_empty() {
    <p class="empty">"Nobody is owed anything."</p>
  } else {
    <div class="board">
      for payee in @payees key payee.tester_id {
        <PayeeCard payee={payee} on.choose={@confirming = Payee { ..payee, owed: value }}/>
      }
    </div>
  }
  <PaidTable paid={@paid}/>
  if @confirming is some(payee) {
    <Confirmation payee={payee} on.confirm={await settle(value)} on.close={@confirming = none}/>
  }
}

view Confirmation(payee: Payee, on.confirm: Seen<Debt>, on.close) {
  live debt = Debt { tester_id: payee.tester_id, fees: payee.owed.map(it => it.fee) }
  live decision = calls.deciding_on(@debt)
  live question = "Have you paid {payee.name} {total_of(payee.owed)}?"
  live titles = locale.list(payee.owed.map(it => it.name.text()))

  <dialog.AlertDialog aria-label={@question} on.close={on.close()}>
    <h2>{@question}</h2>
    <p>"That's for {@titles}. This can't be undone."</p>
    <footer>
      <button on.click={on.close()}>"Cancel"</button>
      <button class="primary" on.click={await on.confirm(@decision.seen)}>"Yes, it's paid"</button>
    </footer>
  </dialog.AlertDialog>
}

view PayeeCard(payee: Payee, on.choose: List<NamedFee>) {
  live total = total_of(payee.owed)

  <div class="card stack payee">
    <div class="row">
      <Avatar name={payee.name}/>
      <div><h3>{payee.name}</h3><small>{payee.email}</small></div>
    </div>
    <ul class="list">
      for named in payee.owed key "{named.fee.recipe_id} {named.fee.round}" {
        (name, amount) = (named.name.text(), dollars(named.fee.amount))
        <li>
          <div>{name}</div>
          <span>{amount}</span>
          if payee.may_record and payee.owed.size > 1 {
            <button
              class="small"
              aria-label="Mark as paid: {payee.name}'s {amount} for {name}"
              on.click={on.choose([named])}
            >
              "Mark as paid"
            </button>
          }
        </li>
      }
    </ul>
    if payee.may_record {
      <button on.click={on.choose(payee.owed)}>"Mark {@total} as paid"</button>
    } else {
      <p class="muted">"Another editor deals with your own fees."</p>
    }
  </div>
}

view PaidTable(paid: List<PaidFee>) {
  live columns = [
    column("tester", "Tester"),
    column("title", "Recipe"),
    column("paid_at", "Date"),
    column("editor", "Recorded by"),
    column("amount", "Fee", numeric: true),
  ]
  live table = data_table.table(paid, fee => fee.id, @columns, default_sort: "-paid_at")

  <header><h2>"Paid"</h2><data_table.Search table={@table} label="Search payments"/></header>
  <data_table.Table table={@table} label="Paid fees" empty="No fees have been paid yet.">
    view cell(fee, field) {
      match field {
        "paid_at" => "{locale.moment_date(fee.paid_at)}"
        "amount" => "{dollars(fee.amount)}"
        else => "{@table.cell_text(fee, field)}"
      }
    }
  </data_table.Table>
  <data_table.Footer table={@table}/>
}
