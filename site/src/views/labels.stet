// What's printed on each tin.
import ../rules/shelf { Tin }

pub table enamel(tin: Tin) -> Literal {
  :peppermints   => "#1f6f8b"
  :fish_hooks    => "#27417a"
  :pear_drops    => "#5f7a24"
  :fuse_wire     => "#a8322a"
  :sardines      => "#2c6d9e"
  :mustard       => "#94660a"
  :shortbread    => "#8a2338"
  :star_anise    => "#5b3580"
  :boot_polish   => "#6b3d22"
  :gunpowder_tea => "#2f6b4f"
  :bridge_mints  => "#a04a1c"
  :black_treacle => "#3b3440"
}

pub table slogan(tin: Tin) -> Str {
  :peppermints   => "Curiously resistant"
  :fish_hooks    => "Easy in, never out"
  :pear_drops    => "Always sold in pairs"
  :fuse_wire     => "Offers no resistance"
  :sardines      => "Packed head to tail"
  :mustard       => "Three strengths, blended"
  :shortbread    => "May contain shorts"
  :star_anise    => "Fresh from the delta"
  :boot_polish   => "Apply in one direction"
  :gunpowder_tea => "Fully rectified"
  :bridge_mints  => "By Wheatstone & Sons"
  :black_treacle => "Perfectly opaque"
}

pub table advice(tin: Tin) -> Str {
  :peppermints   => "One resistor joins two of the terminals. Which one, and where? Bridging terminals lets you search several places at once."
  :fish_hooks    => "A diode passes current only the way that its arrow points. A reading of 0 may just mean that the clips are the wrong way round."
  :pear_drops    => "Resistors in a row add up, so 3 kΩ between two terminals might be 1 and 2 by way of a third."
  :fuse_wire     => "A wire makes two terminals into one. Resistors side by side pass more than either: a and b act like ab ÷ (a + b)."
  :sardines      => "With no resistors, each reading is all or nothing. Ask questions that could go either way."
  :mustard       => "Current takes every path that it can. A spare lead across a part takes that part out of the sum."
  :shortbread    => "Each diode is a wire one way and a gap the other, so this is really several circuits in one."
  :star_anise    => "Three equal resistors that meet at the tag act just like a triangle of ones three times the size. Either drawing will do."
  :boot_polish   => "A diode and a resistor in a row read the same in either order, until something else joins between them."
  :gunpowder_tea => "Four diodes can steer current through a resistor the same way, whichever way round the battery is."
  :bridge_mints  => "Five resistors, six places. With both spare leads on, all that's left is side by side, and much easier to add up."
  :black_treacle => "Two diodes, two resistors and a hidden joint. You've met every trick, and here they all are at once."
}
