// Who the members are, and what they say.
import ./members { Member }
import ./requests { Request }

pub data Voice {
  portrait: Text,
  when_sounded_out: Text,
  when_offered_a_deal: Text,
  when_repaid: Text,
  when_betrayed: Text,
}

pub fn of(member: Member) -> Voice {
  match member {
    :pruitt => Voice {
      portrait: "The ironmonger. He regards his vote as stock, and likes to keep stock moving.",
      when_sounded_out: "Since you're buying the tea.",
      when_offered_a_deal: "Shall I wrap it for you?",
      when_repaid: "Always a pleasure to do business.",
      when_betrayed: "I'll put it on your account.",
    }
    :bloom => Voice {
      portrait: "She runs the post office, and loves a plot so much that she hardly charges.",
      when_sounded_out: "Well, I'm not one to talk, but sit down.",
      when_offered_a_deal: "Ooh! Do we need a password?",
      when_repaid: "I've told everyone how discreet you are.",
      when_betrayed: "I do hope your parcels keep arriving.",
    }
    :okafor => Voice {
      portrait: "A retired mathematician, who knows just what you're doing and admires the technique.",
      when_sounded_out: "My preferences, at least, are transitive.",
      when_offered_a_deal: "Inelegant, but it follows.",
      when_repaid: "Which was to be demonstrated.",
      when_betrayed: "You do know that this is a repeated game?",
    }
    :haddock => Voice {
      portrait: "Late of the Catering Corps. He calls a deal an alliance, and brings a map.",
      when_sounded_out: "Need to know, mind. Eat this afterward.",
      when_offered_a_deal: "You may rely on my flank.",
      when_repaid: "Good show.",
      when_betrayed: "In my day we had a wall for people like you.",
    }
    :vance => Voice {
      portrait: "An estate agent, who means to be chair herself and is taking notes.",
      when_sounded_out: "Happy to walk you round my position.",
      when_offered_a_deal: "Sold, subject to contract.",
      when_repaid: "Lovely. Let's do lunch.",
      when_betrayed: "I have it all in writing, you know.",
    }
    :thistle => Voice {
      portrait: "Her family used to own the town, and she hasn't been told otherwise.",
      when_sounded_out: "One had assumed that it was obvious.",
      when_offered_a_deal: "One doesn't haggle. Three.",
      when_repaid: "You may come to the garden party.",
      when_betrayed: "We are still not speaking to the Tudors.",
    }
    :amory => Voice {
      portrait: "The vicar. He votes his conscience, which has strong views on parking.",
      when_sounded_out: "I have prayed on it, and made a list.",
      when_offered_a_deal: "I shall pretend that I didn't hear that.",
      when_repaid: "Bless you.",
      when_betrayed: "I forgive you, of course.",
    }
  }
}

// A request in the member's own voice.
pub fn plea(request: Request) -> Text {
  favorite = request.favorite.letter
  match request.wish {
    :first_win =>
      "I'd like {favorite} in the front window. First thing, mind, while there's passing trade."
    :decoy_win => "Do bring one of your silly ones, and let it win something. I shan't tell a soul."
    :no_second_win => "I should like a new winner every time. Repetition is so inelegant."
    :two_wins => "Any fool can take a hill. I want {favorite} to take it and hold it."
    :two_for_proposal =>
      "Show me how you sell a thing that nobody wants. Twice, so that I can take notes."
    :landslide => "One does not scrape home. One expects {favorite} to win handsomely."
  }
}

// The same, plainly. `is_brief` leaves room for the clerk's forecast on the narrowest screen.
pub fn plainly(request: Request, is_brief: Bool = false) -> Text {
  favorite = request.favorite.letter
  terms = match request.wish {
    :first_win => "{favorite} win the first roll call"
    :decoy_win => "a decoy win a roll call"
    :no_second_win if is_brief => "no motion win more than once"
    :no_second_win => "no motion win more than one roll call"
    :two_wins => "{favorite} win two or more roll calls"
    :two_for_proposal => "★ win two or more roll calls"
    :landslide if is_brief => "{favorite} win with at least five votes"
    :landslide => "{favorite} win a roll call with at least five votes"
  }

  "{request.asker().title} asks that {terms}"
}
