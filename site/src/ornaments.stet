// The ornaments, and which of them each rank is entitled to.
import ./ranks { Rank }
import ./signature { Figure, Loose }

// A line finishes by winding up into a curl, by turning about in a loop, by trailing off, or with
// just a flick.
pub type Finish = curl | turnabout | trail | flick

// An ornament that's paired comes with its mirror image.
pub table Ornament | figure: Figure | finish: Finish | loose: Loose | is_paired: Bool {
  tendril          | :spiral        | :curl          | :neither     | false
  finial           | :spiral        | :curl          | :neither     | false
  sprig            | :spiral        | :curl          | :neither     | false
  volutes          | :spiral        | :curl          | :neither     | true
  underline        | :underline     | :turnabout     | :last        | false
  canopy           | :swash         | :turnabout     | :last        | false
  garland          | :garland       | :trail         | :last        | false
  paraph           | :knot          | :flick         | :last        | false
  flanks           | :ribbon        | :trail         | :last        | true
  skirts           | :loop          | :trail         | :last        | true
  crown            | :crown         | :trail         | :both        | false
  wings            | :loop          | :curl          | :neither     | true
  brackets         | :scroll        | :curl          | :neither     | true
}

pub fn due_to(rank: Rank) -> List<Ornament> {
  match rank {
    :plain => []
    :clerk => [:underline]
    :notary => [:canopy, :tendril]
    :alderman => [:garland, :tendril]
    :knight => [:paraph, :tendril]
    :baron => [:finial, :finial, :flanks]
    :duke => [:volutes, :skirts]
    :monarch => [:volutes, :crown]
    :emperor => [:wings, :brackets, :volutes]
  }
}

// Each rank is due an ornament with a loose end, for the next one to carry on.
claim every rank: Rank {
  rank == :plain or rank == :emperor or due_to(rank).any(it => it.loose != :neither)
}
