// Chooses which cropping spots to give up to pollinizers. The search only proposes them: the
// donors in a plan come from the same check that an existing orchard gets.
import ./orchard { Orchard }
import ./order {
  LostCrop, OrderLine, Planting, list_lost_crops, list_order, list_plantings, lists_every_change,
  lists_every_lost_crop, orders_every_planting,
}
import ./proposals { adopt, needs_every_change }
import ./search/site { Site }
import ./search/stages { search }
import ./survey { Survey, check }

pub data Plan {
  layout: Orchard,  // whose stock has what's left
  survey: Survey,
  order: List<OrderLine>,
  plantings: List<Planting>,
  lost_crops: List<LostCrop>,
}

// How long to search, in proportion. With 0, the first layout that's found is returned.
pub type Effort = u16

pub const default_effort: Effort = 100

// Returns a layout with few new pollinizers. The same orchard always gets the same plan.
pub fn plan(orchard: Orchard, effort: Effort = default_effort) -> Plan {
  claim result.survey.is_true_of(result.layout)
  claim result.layout.only_gives_up_crops_of(orchard)
  claim needs_every_change(result.layout, orchard)
  claim result.layout.draws_on_stock_of(orchard)
  claim lists_every_change(result.plantings, result.layout, orchard)
  claim orders_every_planting(result.order, result.plantings, result.layout)
  claim lists_every_lost_crop(result.lost_crops, result.plantings, result.layout, orchard)

  site = Site.new(orchard)
  pollinizers = search(site, effort)
  layout = adopt(orchard, at => pollinizers[site.spot_at(at)])
  survey = check(layout)
  plantings = list_plantings(layout, orchard)
  order = list_order(layout, plantings)
  lost_crops = list_lost_crops(layout, orchard, plantings)
  Plan { layout, survey, order, plantings, lost_crops }
}
