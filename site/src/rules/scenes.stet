// The scenes, in the order that they're played. The ground runs on a little before each first lap
// and after each last one, so that the stage is never bare.
import ./landscape { Landscape }
import ./scene { Scene }

pub const all: List<Scene> = [ravine, doorway, seam, cliff, tunnel, storeys, mountain, home]

const ravine = Scene {
  id: "ravine",
  title: "The First Ravine",
  story: "Two ravines lie between the walker and his cottage. Whatever you ink for one will come around for the other.",
  hint: "The ravines overlap on the belt, so one bridge that is long enough crosses both.",
  backdrop: :morning,
  inkwell: 320,
  thrifty_ink: 170,
  land: Landscape([
    [:flat(-300, 170, 100), :flat(270, 480, 100), :lantern(220, 125)],
    [:flat(0, 230, 100), :flat(330, 480, 100), :lantern(285, 125)],
    [
      :flat(0, 60, 100), :hill(60, 150, 100, 140), :flat(150, 320, 140), :hill(320, 390, 140, 115),
      :flat(390, 900, 115), :lantern(235, 165),
    ],
  ]),
  answer: [[(170, 100), (330, 100)]],
}

const doorway = Scene {
  id: "doorway",
  title: "The Doorway",
  story: "A level bridge will do for the first lap. On the second it comes back as a bar across the gatehouse.",
  hint: "He can drop onto a bridge. Start it level with the doorway's floor, and let it climb afterward.",
  backdrop: :noon,
  inkwell: 320,
  thrifty_ink: 160,
  land: Landscape([
    [:flat(-300, 170, 130), :flat(320, 480, 130), :lantern(300, 155)],
    [
      :flat(0, 40, 130), :hill(40, 120, 130, 105), :flat(120, 480, 105), :doorway(160, 215, 155),
      :lantern(250, 135),
    ],
    [:flat(0, 200, 105), :flat(260, 900, 105), :lantern(230, 135)],
  ]),
  answer: [[(170, 105), (260, 105), (320, 130)]],
}

const seam = Scene {
  id: "seam",
  title: "Over the Seam",
  story: "This ravine falls where the belt's two ends are joined. The far half of your bridge is already waiting when he sets out.",
  hint: "Draw over the right-hand seam, and carry on from the left. Start low, and keep the rest above his hat on lap 1.",
  backdrop: :shore,
  inkwell: 300,
  thrifty_ink: 150,
  land: Landscape([
    [:flat(-300, 150, 75), :hill(150, 260, 75, 105), :flat(260, 410, 105)],
    [
      :lantern(20, 150), :flat(60, 170, 105), :hill(170, 260, 105, 140), :flat(260, 380, 140),
      :flat(380, 480, 90), :brambles(440, 480, 90),
    ],
    [
      :flat(0, 200, 90), :brambles(0, 30, 90), :doorway(90, 130, 140), :hill(200, 280, 90, 50),
      :flat(280, 900, 50), :lantern(50, 140),
    ],
  ]),
  answer: [[(405, 90), (440, 113), (500, 113)], [(20, 113), (60, 113)]],
}

const cliff = Scene {
  id: "cliff",
  title: "What Goes Up",
  story: "A ramp gets him up the cliff. But he will climb it on every lap, and the cliff won't always be there.",
  hint: "Give the ramp a far side, which clears the brambles and ends low enough to drop from.",
  backdrop: :autumn,
  inkwell: 360,
  thrifty_ink: 200,
  land: Landscape([
    [:flat(-300, 250, 60), :flat(250, 480, 125), :lantern(300, 150)],
    [:flat(0, 50, 125), :flat(50, 480, 80), :brambles(262, 330, 80), :lantern(310, 145)],
    [:flat(0, 130, 80), :hill(130, 210, 80, 45), :flat(210, 900, 45), :lantern(345, 115)],
  ]),
  answer: [[(160, 60), (255, 125), (330, 103)]],
}

const tunnel = Scene {
  id: "tunnel",
  title: "The Low Road",
  story: "He takes the high road first, and then a tunnel through the crag. Sometimes the best line is a gap.",
  hint: "Leave a gap at the pillar for him to drop through, and start the first bridge as low as lap 3's hill.",
  backdrop: :canyon,
  inkwell: 420,
  thrifty_ink: 270,
  land: Landscape([
    [:flat(-300, 110, 150), :flat(200, 270, 150), :flat(370, 480, 150), :lantern(320, 180)],
    [:flat(0, 190, 150), :flat(190, 480, 100), :crag(275, 430, 146), :lantern(340, 125)],
    [
      :flat(0, 10, 100), :hill(10, 60, 100, 125), :flat(60, 190, 125), :hill(190, 245, 125, 100),
      :flat(245, 290, 100), :flat(360, 900, 100), :lantern(325, 130),
    ],
  ]),
  answer: [[(110, 125), (200, 150)], [(270, 150), (370, 150)], [(290, 100), (360, 100)]],
}

const storeys = Scene {
  id: "storeys",
  title: "Upstairs, Downstairs",
  story: "Four laps at four heights. One lap's bridge is another's ceiling.",
  hint: "Keep the upper bridge level, and let him drop off its end. Hump the lower one over the brambles.",
  backdrop: :dusk,
  inkwell: 460,
  thrifty_ink: 310,
  land: Landscape([
    [
      :flat(-300, 150, 70), :flat(290, 320, 70), :hill(320, 465, 70, 165), :flat(465, 480, 165),
      :lantern(220, 140),
    ],
    [:flat(0, 170, 165), :flat(310, 480, 135), :lantern(250, 195)],
    [
      :flat(0, 30, 135), :hill(30, 100, 135, 122), :flat(100, 400, 122), :doorway(215, 270, 172),
      :hill(400, 470, 122, 95), :flat(470, 480, 95), :lantern(330, 145),
    ],
    [:flat(0, 900, 95), :brambles(195, 245, 95), :lantern(255, 150)],
  ]),
  answer: [[(130, 70), (194, 114), (285, 114)], [(170, 165), (300, 165)]],
}

const mountain = Scene {
  id: "mountain",
  title: "The Mountain Stair",
  story: "Three cliffs to climb, and then all the way down again, past everything that you've built.",
  hint: "Give each cliff a short ramp of its own. The line over the brambles has to catch him on lap 4.",
  backdrop: :winter,
  inkwell: 520,
  thrifty_ink: 360,
  land: Landscape([
    [:flat(-300, 140, 50), :flat(140, 480, 100), :lantern(300, 120)],
    [:flat(0, 270, 100), :flat(270, 480, 150), :lantern(235, 165)],
    [:flat(0, 390, 150), :brambles(90, 150, 150), :flat(390, 480, 195), :lantern(120, 200)],
    [
      :flat(0, 40, 195), :flat(40, 200, 140), :flat(200, 900, 90), :crag(320, 380, 140),
      :lantern(180, 165),
    ],
  ]),
  answer: [
    [(68, 50), (140, 100)],
    [(198, 100), (270, 150)],
    [(325, 150), (390, 195)],
    [(55, 150), (88, 172), (150, 172)],
  ],
}

const home = Scene {
  id: "home",
  title: "The Long Way Home",
  story: "Five laps by moonlight, with a little of everything. Three strokes are enough.",
  hint: "One long climb, from the lowest valley to the top of the first cliff, does most of the work.",
  backdrop: :night,
  inkwell: 600,
  thrifty_ink: 420,
  land: Landscape([
    [:flat(-300, 100, 110), :flat(220, 340, 110), :flat(340, 480, 160), :lantern(190, 140)],
    [:flat(0, 150, 160), :flat(250, 480, 150), :lantern(205, 190)],
    [
      :flat(0, 30, 150), :flat(30, 360, 100), :doorway(115, 160, 148), :brambles(295, 345, 100),
      :hill(360, 400, 100, 110), :flat(400, 480, 110), :lantern(320, 175),
    ],
    [
      :flat(0, 20, 110), :hill(20, 100, 110, 60), :flat(100, 340, 60), :brambles(215, 300, 60),
      :flat(340, 385, 115), :flat(450, 480, 115), :lantern(420, 140),
    ],
    [
      :flat(0, 10, 115), :hill(10, 95, 115, 60), :flat(95, 200, 60), :flat(200, 900, 120),
      :lantern(255, 140),
    ],
  ]),
  answer: [
    [(114, 60), (200, 118), (240, 120), (340, 160)],
    [(150, 160), (245, 165)],
    [(392, 108), (450, 115)],
  ],
}
