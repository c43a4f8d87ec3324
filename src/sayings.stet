// What she says of each topic, one saying to a line. A fair omen gets a promise, and an ill one a
// warning.
import ./lore { Topic }

pub fn promises(topic: Topic) -> Str {
  match topic {
    :love => """
      Someone has been rehearsing what to say to you. Let them finish.
      An old quarrel is ready to be laughed at.
      Take the seat beside the stranger.
      A letter is worth answering twice.
      You will be seen at your worst, and liked for it.
      Ask. The answer has been yes for some time.
      A small gift will be kept for years.
      """
    :wealth => """
      A debt that you had given up on comes walking up the path.
      Name your price, and then keep quiet.
      The dullest thing on the stall is the one to buy.
      Look in the lining of an old coat.
      A favor done today comes back with interest.
      Someone rich is bored. Be interesting.
      Shake hands on it before sunset.
      """
    :travel => """
      The long way round is the quick way today.
      Set out early, and the weather will follow like a dog.
      A wrong turning leads to the right door.
      The ferryman is in a rare good mood.
      Whoever shares your road is worth knowing.
      There will be one bed left at the inn.
      A pass that was closed is open.
      """
    :battle => """
      Your enemy has slept badly.
      Stand your ground, which is better ground than it looks.
      Help comes from the flank that you forgot.
      A bold word will do the work of a blade.
      Strike first, and be gracious afterward.
      An old lesson comes back to your hands in time.
      A rival is ready to be offered terms.
      """
    :health => """
      An old ache packs its things and leaves.
      You have one more mile in you than you think.
      The bitter remedy works.
      Eat what the grandmother gives you.
      Tonight you will sleep like a stone in a pond.
      A fever in the house will break.
      Cold water and an early start will make you new.
      """
    :secrets => """
      Listen to whoever is clearing the table.
      What you need is written in the margin.
      A lock has been left unturned.
      Ask the foolish question.
      Your dream last night was nearly accurate.
      A liar will tell one story too many.
      What you have hidden stays hidden.
      """
  }
}

pub fn warnings(topic: Topic) -> Str {
  match topic {
    :love => """
      The clever remark will cost more than it is worth.
      Write the letter, and then burn it.
      An old flame is only smoke.
      You will be misquoted to someone who matters.
      Promise nothing after the second cup.
      You have forgotten a date that someone else has not.
      Do not ask who the flowers were for.
      """
    :wealth => """
      Bite every coin.
      A bargain has a second page.
      Lend nothing that you hope to see again.
      The dice know your name, and dislike it.
      Someone is adding up what you owe.
      Wear your purse inside your shirt.
      A partner's sums deserve a second look.
      """
    :travel => """
      Distrust bridges, and those who recommend them.
      The shortcut is known to others.
      Something with hooves has plans of its own.
      The map is older than the river.
      What you leave behind is what you will need.
      Be indoors before the fog is.
      The guide has never been there either.
      """
    :battle => """
      Let the insult go by. It has friends outside.
      Check every strap and buckle.
      The small one is the dangerous one.
      A retreat that looks real is not.
      Sit facing the door.
      An ally will be late, with an excellent reason.
      Count them again.
      """
    :health => """
      Leave the shellfish to your enemies.
      That scratch wants washing.
      Mind the third stair.
      You are more tired than you are brave.
      A cough is going round, and it knows the way.
      Let someone else lift it.
      The cure on offer is worse than the complaint.
      """
    :secrets => """
      The wall is thinner than it looks.
      A seal has been lifted and pressed down again.
      You talk in your sleep.
      The one who agrees with you is taking notes.
      Leave the box shut.
      What everyone knows is wrong.
      A name that you buried will be spoken aloud.
      """
  }
}
