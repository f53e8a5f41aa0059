// Puts the surveys in order of time, and their regions in the shared coordinates.
part of lineage

fn unlinked(record: Record) -> Lineage {
  claim every node in result.nodes { result.stages[node.stage].id == node.id.survey }
  claim every stage in result.stages { imports(record.entries, stage.entry, stage.id) }
  claim is_in_order(result.nodes, record)
  claim every links in result.incoming { links.is_empty() }
  claim every node in result.nodes { node.repair == record.repairs.get(node.id) }
  claim every node in result.nodes { node.has_repair_date(record.entries) }
  claim every stage in result.stages { stage.has_survey_date(record.entries) }
  claim every at, node in result.nodes { is_patch_of(result.patches[at], record, node.id) }

  var stages = List<Stage>(), nodes = List<Node>(), patches = List<Patch>()
  timeline = record.timeline()
  {
    for position, id in timeline {
      invariant stages.size == position

      survey = record.survey(id)
      alignment = Alignment.fit(record.registration(id))
      first = nodes.size
      for region in survey.regions {
        invariant every node in nodes { timeline.get(node.stage) == node.id.survey }
        invariant every at, stage in stages { stage.is_number(at, nodes) }
        invariant every node in nodes { node.stage <= stages.size }
        invariant first <= nodes.size
          and every at in first..nodes.size { nodes[at].stage == stages.size }
        invariant patches.size == nodes.size

        // The step at the end of this loop shows this of each new patch.
        invariant every at, node in nodes { is_patch_of(patches[at], record, node.id) }

        region_id = RegionId { survey: id, region: region.id }
        nodes.push(Node {
          id: region_id,
          kind: region.kind,
          stage: stages.size,
          repair: record.repairs.get(region_id),
          repair_date: record.repair_date(region_id),
        })

        patches.push(Patch {
          kind: unicode.name_key(region.kind),
          placement: region.placed(alignment),
        })

        prove record.region(nodes[nodes.size - 1].id) returns drawn and identical(drawn, region)
      }

      stages.push(Stage {
        id,
        entry: record.imported_in(id),
        date: record.date(id),
        treatment: survey.treatment,
        alignment,
        first,
        end: nodes.size,
        poor_count: record.poor_count(id),
        layout: Layout.of(patches, List.filled_by(nodes.size - first, at => Size(first + at))),
      })
    }
  } catch _ {
    panic("a record only takes surveys that can be placed")
  }

  poor_stages = poor_stages_of(nodes, patches)
  no_links = List.filled(nodes.size, List<Link>())
  Lineage {
    stages,
    nodes,
    patches,
    incoming: no_links,
    outgoing: no_links,
    poor_stages,
    numbers: Map.of_pairs(List.filled_by(nodes.size, at => (nodes[at].id, Size(at)))),
  }
}

fn poor_stages_of(nodes: [Node], patches: [Patch]) -> Map<Text, List<Size>> {
  claim lists_poor_stages(result, nodes, patches)

  var poor = Map<Text, List<Size>>()
  for region, patch in patches {
    invariant lists_poor_stages(poor, nodes, patches[..region])

    if not patch.placement.accuracy.is_poor { continue }
    _ = poor.get_or_insert(patch.kind, []).push_unique(nodes[region].stage)
  }

  poor
}
