import ./helpers { asking }

fn fireworks() -> Interview { Interview(asking("Ban fireworks"), Moment.epoch()) }

test "she can change any verdict but opposition" {
  var interview = fireworks()
  for aim in [Aim.same, :different, :same, :opposite, :opposite] {
    interview.judge(1, Verdict { aim })
    expect interview.aim_of(1) == aim
  }

  expect interview.judge(1, Verdict { aim: each(Aim.same, :different) }) fails :already_opposed
  expect interview.has_called_opposite(1) and not interview.has_called_opposite(2)
}

test "rewording forgets every answer but opposition" {
  var interview = fireworks()
  for i, aim in Aim.all { interview.judge(i + 1, Verdict { aim }) }
  interview.learn(Fact { about: :place, subject: "York", answer: :no })
  interview.reword(asking("Ban fireworks"))
  expect interview.verdicts.size == 3 and interview.facts.size == 1

  interview.reword(asking("Ban loud fireworks"))
  expect interview.verdicts.keys() == [2]
    and interview.has_called_opposite(2)
    and interview.facts.is_empty()
}

test "at the limit, she can correct an answer but can't add one" {
  var interview = fireworks()
  for i in 0..100 {
    interview.judge(i, Verdict { aim: :same })
    interview.learn(Fact { about: :topic, subject: "w{i}", answer: :yes })
  }

  expect interview.judge(100, Verdict { aim: :same }) fails :too_many_answers
  expect interview.learn(Fact { about: :place, subject: "w0", answer: :no }) fails :too_many_answers
  interview.judge(0, Verdict { aim: :opposite })
  interview.learn(Fact { about: :topic, subject: "w0", answer: :no })
  expect interview.has_called_opposite(0)
    and interview.facts.size == 100
    and interview.facts[99].answer == :no
}

test "nothing changes once it has ended" {
  var interview = fireworks()
  referral = Referral { authority: "ofcom", name: "Ofcom", contact: "By post" }
  match each(0..3) {
    0 => interview.join(1)
    1 => interview.approach(referral)
    else => interview.submit("", Moment.epoch())
  }

  ended = copy interview
  expect interview.reword(asking("Plant trees")) fails :finished
  expect interview.judge(1, Verdict { aim: :opposite }) fails :finished
  expect interview.learn(Fact { about: :place, subject: "York", answer: :no }) fails :finished
  expect interview.join(2) fails :finished
  expect interview.approach(referral) fails :finished
  expect interview.submit("", Moment.epoch()) fails :finished
  expect interview == ended
}
