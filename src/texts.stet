// The game's set pieces: the welcome, the help, and the two ways that it ends.
import ./clock { Hour, date }
import ./errands { max_errands }
import ./household { daily_allowance }
import ./lines { complaint_hours }
import ./people { Family }

pub const welcome = """
  PLEASE TAKE A NUMBER

  You are the Lemmons. You, the Crabbs and the Pruitts all want the same corner
  for a lemonade stand, and the first family to get the permit has it. The
  permit takes other papers, which take other papers, and all of them expire.

  Type "gran address" to put Gran in line, and Enter alone to let an hour pass.
  There's also "help", and "hint".
  """

pub const help = """
  Give as many orders as you like, and then wait. WHO is gran, uncle or kid.
    WHO PAPER            take a number for that paper, as in "gran address". One
                         who's already in that line just asks for the new paper
    leave WHO            give up a place in line
    complain WHO         make that visit {complaint_hours}h longer, to hold up whoever is behind
    complain WHO WINDOW  take a number just to complain
    errands WHO LIST     replace that relative's list of up to {max_errands} errands, as in
                         "errands gran photo id at tue 10 tax". An errand is a
                         paper, or "complain WINDOW", with or without a time
    errands WHO          repeat the list, or with "none" after it, empty it
    wait, or just Enter  let an hour pass
    wait N               let N hours pass, or fewer if there's news for you
    schedule             see what your numbers and lists will do if nobody else
                         moves, and who's STUCK at an errand that never starts
    plans                peek at the rivals' schedules
    hint                 ask what a rival would do in your place
    look, help, quit

  You can take a number with no papers at all. But when it's called, you need
  the fee and a valid copy of everything under NEEDS. You keep what you show.
  A rival who leaves a line can get you called early, and refused if your papers
  aren't ready.
  As your turn ends, a relative who's in no line starts their next errand: when
  its time has come, or if it has none, once that adds no BUT to your forecasts.
  A complaint uses up a form, and you may make only one a day. One on a list
  takes a number of its own, at its time or straight away. If you've complained
  today it waits for the morning, and with no form left it's STUCK.
  The office is open 9:00 to 17:00. Overnight, lines stay and papers don't age,
  and each morning brings ${daily_allowance}. The families take turns to move first in an hour.
  """

pub const farewell = "You go home and drink the lemonade yourselves."

pub fn ending(winner: Family, now: Hour) -> Text {
  verdict = if winner == :you { "You win!" } else { "You lose. A cup is 50 cents." }
  """
       /\\/\\/\\/\\/\\/\\/\\/\\/\\/\\/\\/\\
      |{"  {winner.surname.upper_ascii()} LEMONADE".pad_end(24)}|
      |  OPEN FOR BUSINESS     |
      |    \\_/  \\_/  \\_/  (_)> |
      |========================|
    The {winner.surname}s open their stand on {date(now)}. {verdict}
    """
}
