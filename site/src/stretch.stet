// One stride of a shot, or one whole stand.
import ./gait { Gait }
import ./naming { name_of }
import ./shot { StandFrames }

pub type Motion = standing(frames: StandFrames) | starting | steady | changing | stopping

// `part` is the place in the list of the part that this belongs to, or that its join leads into. In
// a stand, `gait` only says how she carries herself.
pub data Stretch { part: Int, motion: Motion, gait: Gait }

pub fn Stretch.is_stand(self) -> Bool { @motion is :standing(_) }

pub fn Stretch.is_join(self) -> Bool { @motion is :starting | :changing | :stopping }

pub fn Stretch.precedes(self, part: Int) -> Bool { @part < part or (@part == part and @is_join()) }

pub fn Stretch.frames(self) -> Int {
  if @motion is :standing(frames) { frames } else { @gait.frames }
}

pub fn Stretch.length(self) -> Int {
  match @motion {
    :standing(_) => 0
    :starting | :stopping => @gait.stride / 2
    :steady | :changing => @gait.stride
  }
}

// How far her body has come, this many frames in. Her speed changes steadily as she starts or
// stops.
pub fn Stretch.covered(self, at: Int) -> Int {
  frames = @frames()
  match @motion {
    :standing(_) => 0
    :starting => @length() * at * at / (frames * frames)
    :stopping => @length() * at * (2 * frames - at) / (frames * frames)
    :steady | :changing => at * @length() / frames
  }
}

// Her speed as a share of her gait's, this many frames in.
pub fn Stretch.effort(self, at: Int) -> F64 {
  match @motion {
    :standing(_) => 0.0
    :starting => F64(at) / F64(@frames())
    :stopping => 1.0 - F64(at) / F64(@frames())
    :steady | :changing => 1.0
  }
}

// What the card and the export call it, unless it's named for its gait.
pub fn Motion.label(self) -> Str? {
  match self {
    :standing(_) => "Standing"
    :starting => "Starting"
    :stopping => "Stopping"
    :steady | :changing => none
  }
}

pub fn Stretch.name(self) -> Text { @motion.label() else name_of(@gait).in_full() }

pub proof fn her_body_goes_forward(stretch: Stretch) {
  claim stretch.covered(0) == 0
  claim every at in 0..stretch.frames() {
    0 <= stretch.covered(at) <= stretch.length()
      and every earlier in 0..at { stretch.covered(earlier) <= stretch.covered(at) }
  }

  prove every at in 0..stretch.frames() {
    every earlier in 0..at { stretch.covered(earlier) <= stretch.covered(at) }
  } by {
    later_is_farther(stretch, earlier, at)
  }
}

proof fn later_is_farther(stretch: Stretch, earlier: Int, at: Int) {
  require 0 <= earlier < at < stretch.frames()
  claim stretch.covered(earlier) <= stretch.covered(at)

  spec frames = stretch.frames()
  spec length = stretch.length()
  prove earlier * earlier <= at * at
  prove length * earlier * earlier <= length * at * at
  prove earlier * (2 * frames - earlier) <= at * (2 * frames - at)
  prove length * earlier * (2 * frames - earlier) <= length * at * (2 * frames - at)
}
