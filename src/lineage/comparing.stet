// Finds what an entry did to the links, from the lineages before and after it.
part of lineage

// The links that the other lineage doesn't have, or has with another standing.
pub fn Lineage.links_changed_from(self, other: Lineage) -> List<Link> {
  @links().filter(link => other.counterpart(self, link)?.standing != link.standing)
}

// The links that the other lineage doesn't have at all.
pub fn Lineage.links_missing_from(self, other: Lineage) -> List<Link> {
  @links().filter(link => other.counterpart(self, link) is none)
}

// Finds a link of another lineage in this one, where the regions may have other numbers.
fn Lineage.counterpart(self, source: Lineage, link: Link) -> Link? {
  earlier = try @numbers.get(source.nodes[link.earlier].id)
  later = try @numbers.get(source.nodes[link.later].id)
  @incoming[later].first_where(own => own.earlier == earlier)
}
