// The whole job, from a program to the text that's printed.
import graph
import ./assumption
import ./choices
import ./flow
import ./listing
import ./pointer { Program }
import ./remarks
import ./tracing
import ./usage
import ./warnings

pub data Translation { listing: Text, map: Text, warnings: List<Text>, reaches_undefined: Bool }

pub fn translate(take program: Program) -> Translation {
  // This holds even if the drawn program would loop forever.
  claim terminates

  // It can only crash if one of four assumptions is wrong, or inside the graph library.
  claim never panics except [
    assumption.broken,
    graph.Graph.add,
    graph.Graph.end_node,
    graph.Graph.checked,
    graph.Graph.reversed,
    graph.Graph.strongly_connected_components,
    graph.Components.root_of,
    graph.components_of,
    graph.Graph.dominators,
    graph.add_counts,
    graph.eval_min_semi,
  ]

  // The listing does what the grid does, and has each step that does something once.
  claim any original: List<flow.Node> {
    flow.is_flow_of(tracing.follow(old program), original) and any tested: List<flow.Node> {
      choices.has_tests_for(old program, original, tested)
        and listing.is_listing_of(tested, result.listing)
    }
  }

  claim usage.is_map_of(tracing.follow(old program), result.map)
  claim result.reaches_undefined == warnings.reaches_undefined(tracing.follow(old program))
  claim warnings.are_warnings_of(tracing.follow(old program), result.warnings)

  traced = tracing.follow(program)
  remark_columns = remarks.first_columns(traced)
  undefined = warnings.undefined_cells(traced)
  Translation {
    listing: listing.write(choices.add_tests(traced, flow.of_trace(traced))),
    map: usage.draw_map(traced, remark_columns),
    warnings: warnings.write(traced, undefined, remark_columns),
    reaches_undefined: not undefined.is_empty(),
  }
}
