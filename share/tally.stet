// How a vote stands. `voters` is how many trustees may vote, which leaves out those who benefit.
pub data Tally { voters: Size, in_favour: Size, against: Size } where in_favour + against <= voters

pub type Verdict = undecided | carried | lost

pub fn Tally.needed(self) -> Int { max(2, @voters / 2 + 1) }

pub fn Tally.verdict(self) -> Verdict {
  claim (result is :carried) == (@in_favour * 2 > @voters and @in_favour >= 2)
  claim (result is :lost) == (@against * 2 >= @voters and @against >= 1)

  // However those who are yet to vote would have voted, they couldn't have changed the result.
  claim if result is :carried { @in_favour > @voters - @in_favour }
  claim if result is :lost { @voters - @against <= @against }

  if @in_favour >= @needed() { return :carried }
  if @against > 0 and @voters - @against < @voters / 2 + 1 { :lost } else { :undecided }
}

expect Tally { voters: 5, in_favour: 3, against: 2 }.verdict() is :carried
expect Tally { voters: 4, in_favour: 2, against: 1 }.verdict() is :undecided
expect Tally { voters: 4, in_favour: 2, against: 2 }.verdict() is :lost
expect Tally { voters: 1, in_favour: 1, against: 0 }.verdict() is :undecided
expect Tally { voters: 0, in_favour: 0, against: 0 }.verdict() is :undecided
