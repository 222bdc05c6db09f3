import ./samples { certificate, signed, submitted }

type Analyst = val | abe

fn new_paper() -> Paper { submitted("ALPHA", certificate("ANN", "DE")) }

test "the analyst who validated a paper can't approve it" {
  var paper = new_paper()
  expect paper.decide(:approve, signed("abe")) fails :wrong_status(:submitted)
  paper.decide(:validate, signed("val"))
  expect paper.decide(:approve, signed("val")) fails :same_analyst
  expect paper.decide(:validate, signed("abe")) fails :wrong_status(:validated)
  paper.decide(:approve, signed("abe"))
  expect paper.status() == :approved
}

test "a paper that was returned or revoked never counts again" (steps: List<(Decision, Analyst)>) {
  var paper = new_paper()
  was_approved = each(false, true)
  if was_approved {
    paper.decide(:validate, signed("val"))
    paper.decide(:approve, signed("abe"))
    expect paper.decide(:send_back("too late"), signed("val")) fails :wrong_status(:approved)
    paper.decide(:revoke("forged"), signed("val"))
  } else {
    expect paper.decide(:revoke("too soon"), signed("val")) fails :wrong_status(:submitted)
    paper.decide(:send_back("unsigned"), signed("val"))
  }

  for (decision, analyst) in steps {
    expect paper.decide(decision, signed(analyst.name)) fails :wrong_status(_)
  }

  expect paper.status() == if was_approved { :revoked } else { :returned }
}
