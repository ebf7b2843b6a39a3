// The colored papers that each backdrop is cut from.
import ../rules/scene { Backdrop }

pub data Papers {
  sky: Text,
  horizon: Text,
  sun: Text,
  far_hills: Text,
  near_hills: Text,
  earth: Text,
  turf: Text,
  water: Text,
}

// The colors are in the order of Papers' fields.
table swatches(backdrop: Backdrop) -> Str {
  :morning => "#9fd0d6 #fdeccb #f9b94d #b9d2b9 #97bf9a #a9744f #5c9447 #4f9bb5"
  :noon    => "#7fbfe6 #e9f5ea #ffe27a #b3d4cf #a3c987 #b98a55 #6ba03c #3f8fc0"
  :shore   => "#8cc7d9 #fff4dc #fff0a8 #a9d3d8 #7fbcc4 #d2a868 #f1dc9f #2f8aa6"
  :autumn  => "#e9b98a #fbeccd #e8703a #e3bd94 #d9a066 #85543c #c4622d #5f8f9b"
  :canyon  => "#f0a884 #fde6bd #fff6d8 #edb892 #dd9a78 #a24e36 #d98a4b #4c9d9a"
  :dusk    => "#7a6aa8 #f8bf9b #ffe0a3 #c79bb0 #a07fa6 #54405f #7d9463 #5a6fae"
  :winter  => "#a8bfdc #f3f1ee #fffbe8 #d3dceb #b4c5dc #66738f #ffffff #6f9fc4"
  :night   => "#1d2450 #56649e #f8f0cf #46548c #37457a #8a7290 #7fae98 #5c7fc0"
}

pub fn papers_for(backdrop: Backdrop) -> Papers {
  [sky, horizon, sun, far_hills, near_hills, earth, turf, water] =
    swatches(backdrop).words().list() else panic("a backdrop has eight colors")
  Papers { sky, horizon, sun, far_hills, near_hills, earth, turf, water }
}
