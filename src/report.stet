// Lays out the rulings.
import csv
import printf { replace_control_chars }
import ./batch { Ruling }
import ./city { City }
import ./decision { Outcome }
import ./letter
import ./promises { can_be_worded }
import ./records { Payment }

pub type Format = text | csv

pub fn lay_out(rulings: [Ruling], format: Format, city: City) -> Text {
  proved require can_all_be_worded(rulings, city)
  claim never panics

  match format {
    :text => as_text(rulings, city)
    :csv => as_csv(rulings, city)
  }
}

spec fn can_all_be_worded(rulings: [Ruling], city: City) -> Bool {
  every ruling in rulings { can_be_worded(ruling.decision, ruling.citation, city) }
}

// Staff will open this in a spreadsheet, which mustn't run a cell as a formula.
fn as_csv(rulings: [Ruling], city: City) -> Text {
  proved require can_all_be_worded(rulings, city)

  var writer = csv.Writer.for_people(',', line_ending: :lf)
  writer.write_row(["citation", "plate", "outcome", "reason", "payments", "sentence"])
  for ruling in rulings {
    Ruling { citation, decision } = ruling
    writer.write_row([
      citation.id,
      citation.shown_plate,
      decision.reason.outcome.name,
      decision.reason.name,
      decision.payments.map(payment => describe(payment, city)).join("; "),
      letter.sentence(citation, decision, city),
    ])
  }

  writer.take_text()
}

fn as_text(rulings: [Ruling], city: City) -> Text {
  proved require can_all_be_worded(rulings, city)

  var text = ""
  for ruling in rulings {
    Ruling { citation, decision } = ruling
    heading = "{citation.id}: {decision.reason.outcome.name} ({decision.reason.name})"
    text.add("{replace_control_chars(heading)}\n")
    text.add("  {replace_control_chars(letter.sentence(citation, decision, city))}\n")
    for payment in decision.payments {
      text.add("  - {replace_control_chars(describe(payment, city))}\n")
    }

    text.add("\n")
  }

  text.add("{summary(rulings)}\n")
  text
}

fn summary(rulings: [Ruling]) -> Text {
  counts = Outcome.all.map(outcome => {
    "{rulings.count(ruling => ruling.decision.reason.outcome == outcome).with_commas()} to {outcome.name}"
  })

  "{rulings.size.with_noun("citation", "citations")}: {counts.join(", ")}"
}

fn describe(payment: Payment, city: City) -> Text {
  start = city.format_clock("%F %R", payment.start)
  end = city.format_clock("%F %R", payment.end)
  "{payment.source.name} {payment.id}: {payment.plate.text} in zone {payment.zone}, {start} to {end}"
}
