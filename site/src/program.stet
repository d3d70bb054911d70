// The fifteen ceremonies of the state visit. Each body is given by a few numbers that heal into it.
import ./ceremony { Ceremony }
import ./pool { Body, Wedge }
import ./star { Star }

const wedge = Wedge { slot: 0 }
const flipped_wedge = Wedge { slot: 0, is_flipped: true }
const youngster = Body.relative(0)

pub const program: List<Ceremony> = [
  Ceremony {
    title: "The Keepsake",
    story: "I am the ambassador, and I shed when I'm fed. Let me make my host a present: a little cousin, from my arm number 4.",
    hint: "Feed the shrimp at 4, so that I shed 3 4 5. Then pick that wedge up, and set it free.",
    thanks: "Its 5 touched its 3, so it grew a second 4 between them. I grew back just as I was.",
    menu: [:shrimp],
    guest: Star.ambassador(),
    relatives: [Star([3, 4, 5])],
    way: [:feed(:guest, :shrimp, 2), :release(wedge)],
  },
  Ceremony {
    title: "The Double Handshake",
    story: "Your planet has sent two mayors, and neither will go second. I shall need two of arm 2.",
    hint: "Have me shed a 2, and offer it back right beside the one that regrows.",
    thanks: "Nothing is missing between like numbers, so the twins sit side by side. Both mayors are delighted.",
    menu: [:roe],
    guest: Star([1, 2, 2, 8]),
    way: [:feed(:guest, :roe, 1), :offer(:guest, wedge, 0)],
  },
  Ceremony {
    title: "The Three Toasts",
    story: "One glass for your world, one for mine, and one held backward for the dark between. All in arm 6, please.",
    hint: "Offer 5 6 7 just after my own 7. I'll have to count back down to reach its 5.",
    thanks: "Where my numbers run backward, my arms grow mirrored. To the dark between!",
    menu: [:shrimp],
    guest: Star([1, 7, 5, 11]),
    way: [:feed(:guest, :shrimp, 4), :offer(:guest, wedge, 0)],
  },
  Ceremony {
    title: "Tea in a Small Room",
    story: "The Minister's parlor seats five arms at most. I'd like to lose some, and not have them grow back.",
    hint: "If I shed more than half my numbers, the shorter way runs back through those I kept. Keep 12 round to 3.",
    thanks: "I don't remember my shape, you see. I only ever take the shorter way.",
    menu: [:conch, :fish],
    guest: Star([12, 3]),
    way: [:feed(:guest, :fish, 3)],
  },
  Ceremony {
    title: "The Long Bow",
    story: "To bow to a queen, one counts up to 10, sinks all the way down to 4, and rises again.",
    hint: "A straight arm marks where my numbers turn round. Put a wedge that starts at 4 just after my 10.",
    thanks: "A small wedge goes a long way, if it's far from home. Her Majesty is amused.",
    menu: [:snail, :worm],
    guest: Star([1, 6, 10, 4, 9]),
    way: [:feed(:guest, :snail, 3), :offer(:guest, wedge, 5)],
  },
  Ceremony {
    title: "The Grand Reception",
    story: "Four hundred hands to shake before supper. Give me every arm twice, and none of them mirrored.",
    hint: "Both joins have to count up. Offer two numbers exactly opposite their home, where each join is a tie.",
    thanks: "A tie counts up, and so my clock goes round twice. Next hand, please!",
    menu: [:roe, :snail],
    guest: Star([1, 8, 1, 8]),
    way: [:feed(:guest, :snail, 0), :offer(:guest, wedge, 6)],
  },
  Ceremony {
    title: "The Looking-Glass Waltz",
    story: "Nobody here knows the steps, so I'll partner myself: up to 14 on one side, and back down on the other.",
    hint: "Offer 7 8 between 14 and 1. One way up, both joins are ties. Try it the other way.",
    thanks: "One step is all that lies between a tie and a long count down. Shall we?",
    menu: [:snail],
    guest: Star([1, 7, 13, 14, 8, 6]),
    way: [:feed(:guest, :snail, 6), :offer(:guest, flipped_wedge, 6)],
  },
  Ceremony {
    title: "The Vow of Modesty",
    story: "Your monks own one bowl each. When I call on them, it would be rude to bring more than one arm.",
    hint: "It takes two large meals. Keep my 14 each time, and at last only one neighbor with it.",
    thanks: "Numbers that follow smoothly have nothing to heal. I could stay like this for ever.",
    menu: [:shrimp, :conch, :fish],
    guest: Star([13, 14]),
    way: [:feed(:guest, :fish, 0), :feed(:guest, :fish, 6)],
  },
  Ceremony {
    title: "The Court of Mirrors",
    story: "At this court, everything is done backward. I must have all seven arms, and every one mirrored.",
    hint: "Make me very small first. Then most of me can be a flipped wedge, with joins that count down.",
    thanks: "Every number is there, and runs the other way. You thank, I say. Much very.",
    menu: [:worm, :fish],
    guest: Star([14, 9, 4]),
    way: [:feed(:guest, :fish, 0), :feed(:guest, :fish, 0), :offer(:guest, flipped_wedge, 0)],
  },
  Ceremony {
    title: "The Family Portrait",
    story: "The painter wants three sitters, and says that the youngsters should be larger than I am.",
    hint: "Keep 3 to 8 through the first meal. My second wedge can turn a corner, as 5 4 3 4 5 does.",
    thanks: "The same rule made all three of us. People say that the likeness is remarkable.",
    menu: [:conch, :fish],
    guest: Star([6, 8]),
    relatives: [Star.ambassador(), Star([3, 6])],
    way: [:feed(:guest, :fish, 8), :feed(:guest, :conch, 7), :release(wedge), :release(wedge)],
  },
  Ceremony {
    title: "The Masked Ball",
    story: "Everyone knows me by my arms. To go unrecognized, I shall have to go without any.",
    hint: "Only odd numbers may remain. Once I'm mirrored, shed a corner such as 10 9 10, and like numbers touch.",
    thanks: "No even numbers, and so no arms. I was taken for a cushion twice. A triumph!",
    menu: [:shrimp, :fish],
    guest: Star([11, 11]),
    way: [
      :feed(:guest, :fish, 0), :feed(:guest, :shrimp, 3), :feed(:guest, :shrimp, 3),
      :feed(:guest, :shrimp, 1),
    ],
  },
  Ceremony {
    title: "The First Haircut",
    story: "Among my people, a parent is trimmed first, to show the youngster that it doesn't hurt.",
    hint: "Have me shed 4 to 11, and set that free. Then choose the youngster, and let a fish take 11 round to 4.",
    thanks: "Not one tear from either of us. It sheds and heals just as I do, you see.",
    menu: [:fish],
    guest: Star([12, 3]),
    relatives: [Star([5, 10])],
    way: [:feed(:guest, :fish, 3), :release(wedge), :feed(youngster, :fish, 7)],
  },
  Ceremony {
    title: "The Mirror Twin",
    story: "I have always wanted a twin who disagrees with me in everything. Leave me as I am, and raise me one.",
    hint: "Set 1 2 free. Then offer it my 8 9, after its 1 and before its 2, whichever way up makes no ties.",
    thanks: "Four numbers were all that it needed. It says that I'm the backward one.",
    menu: [:snail],
    guest: Star.ambassador(),
    relatives: [Star([14, 9, 4])],
    way: [
      :feed(:guest, :snail, 0),
      :release(wedge),
      :feed(:guest, :snail, 5),
      :offer(youngster, flipped_wedge, 1),
    ],
  },
  Ceremony {
    title: "The Heirloom",
    story: "With us, heirlooms pass from the young to the old. I should like to wear a piece that only a child could grow.",
    hint: "Set 3 4 5 6 free, and have it shed the corner 4 5 6 5. I'll wear that between my 6 and 7.",
    thanks: "It has been in the family for nearly a minute. I shall treasure it.",
    menu: [:worm],
    guest: Star([1, 6, 4, 6, 5, 11]),
    relatives: [Star([3, 4])],
    way: [
      :feed(:guest, :worm, 2),
      :release(wedge),
      :feed(youngster, :worm, 1),
      :offer(:guest, wedge, 0),
    ],
  },
  Ceremony {
    title: "The Farewell",
    story: "I must go home just as I came. But you should have an ambassador of your own, whole in every arm.",
    hint: "Say the fish takes 2 to 9. With a spare 2 and 3 just before that gap, I'd close with a tie.",
    thanks: "One of us will leave, and one will stay, and neither knows which was first. Thank you, dear host.",
    menu: [:shrimp, :fish],
    guest: Star.ambassador(),
    relatives: [Star.ambassador()],
    way: [
      :feed(:guest, :shrimp, 0),
      :offer(:guest, wedge, 12),
      :feed(:guest, :fish, 0),
      :release(wedge),
    ],
  },
]
