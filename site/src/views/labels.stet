// What's printed on each tin.
import ../rules/shelf { Tin }

pub table enamel(tin: Tin) -> Literal {
  :peppermints => "#1f6f8b"
  :fish_hooks => "#27417a"
  :pear_drops => "#5f7a24"
  :fuse_wire => "#a8322a"
  :sardines => "#2c6d9e"
  :mustard => "#94660a"
  :shortbread => "#8a2338"
  :star_anise => "#5b3580"
  :boot_polish => "#6b3d22"
  :gunpowder_tea => "#2f6b4f"
  :bridge_mints => "#a04a1c"
  :black_treacle => "#3b3440"
}

pub table slogan(tin: Tin) -> Str {
  :peppermints => "Curiously resistant"
  :fish_hooks => "Easy in, never out"
  :pear_drops => "Always sold in pairs"
  :fuse_wire => "Offers no resistance"
  :sardines => "Packed head to tail"
  :mustard => "Three strengths, blended"
  :shortbread => "May contain shorts"
  :star_anise => "Fresh from the delta"
  :boot_polish => "Apply in one direction"
  :gunpowder_tea => "Fully rectified"
  :bridge_mints => "By Wheatstone & Sons"
  :black_treacle => "Perfectly opaque"
}
