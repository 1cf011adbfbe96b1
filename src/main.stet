// herd [OPTIONS]
//
// Simulates a rolling restart of the gateways, and prints the report.
import cli
import ./report
import ./scenario { Scenario }
import ./simulation { Outcome }

fn main() -> u8 {
  scenario = cli.read<Scenario>("herd") catch e { return cli.report(e) }
  outcome = simulation.run(scenario)
  Console.print(report.render(outcome).trim_end())
  exit_code(outcome)
}

table exit_code_for(are_rules_kept: Bool, is_finished: Bool) -> u8 {
  false | _     => 1
  true  | false => 3
  true  | true  => 0
}

fn exit_code(outcome: Outcome) -> u8 {
  exit_code_for(outcome.audit.first_broken.is_empty(), outcome.world.is_settled())
}
