// neutral-survey [--assume-thd PERCENT] [--recheck SECONDS] INVENTORY
//
// Polls the management cards in an inventory, and ranks its racks by the load on their neutrals.
import cli
import client
import io
import settings
import web
import ./card
import ./harmonics { Thd }
import ./inventory
import ./poll
import ./ranking { Finding }
import ./report
import ./round

// Every request goes through the function that waits for the card's limiter.
claim never uses web.Http.send except [card.ask]
claim never uses card.ask except [round.ask_in_turn]

// Nothing else uses the network.
claim never uses network except [card.ask]

// The runtime allows any host. So this holds each request to the inventory: it's for a listed rack,
// and goes to the site made from the URL of that rack's own card.
claim before card.ask(site, name) {
  any settings.json_file<inventory.Listing>(_, _) returned listing {
    any listed in listing.cards {
      listed.is_at(site) and any rack in listed.racks { rack.name == name }
    }
  }
}

type RecheckSeconds = Int where 0 <= it <= 600

// Finds the racks whose neutral current is over its rating.
data Options {
  inventory: cli.File,  // a JSON file that lists the cards, their racks and the neutral ratings
  assume_thd: Thd = 0,  // the THD of a phase that gives no harmonics, unless its rack has its own
  recheck: RecheckSeconds?,  // wait this long, and then go back once for the incomplete racks
}

Options is cli.Cli {
  inventory as "INVENTORY", assume_thd as "--assume-thd PERCENT", recheck as "--recheck SECONDS"
}

table Outcome   | exit_code: u8 {
  all_ok        | 0
  some_over     | 1
  bad_inventory | 2
  some_in_doubt | 3
  no_report     | 4
}

fn outcome_of(findings: [Finding]) -> Outcome {
  claim (result is :all_ok) == findings.all(finding => finding.status() is :ok)
  claim (result is :some_over) == findings.any(finding => finding.status() is :over)
  claim result is :all_ok | :some_over | :some_in_doubt

  if findings.any(finding => finding.status() is :over) { return :some_over }
  if findings.any(finding => finding.status() is :suspect | :incomplete) {
    :some_in_doubt
  } else {
    :all_ok
  }
}

fn load_cards(file: Path) -> List<inventory.Card> {
  settings.json_file<inventory.Listing>(file).checked_cards()
}

// A rack's own assumed THD comes before the default.
spec fn assumes(findings: [Finding], default_thd: Thd) -> Bool {
  every finding in findings {
    finding.assumed_thd == (finding.rack.assumed_thd else default_thd)
  }
}

fn ranked_findings(polled: [round.Polled], default_thd: Thd) -> List<Finding> {
  claim is_permutation(result.map(finding => finding.rack), polled.map(entry => entry.rack))
  claim ranking.is_ranked(result)
  claim assumes(result, default_thd)
  claim every finding in result {
    any entry in polled {
      entry.rack == finding.rack and identical(entry.answer, finding.answer)
    }
  }

  findings = polled.map(entry => ranking.assess(entry, default_thd))
  ranked = ranking.rank(findings)
  prove findings.map(finding => finding.rack) == polled.map(entry => entry.rack)
  ranked
}

fn survey(cards: [inventory.Card], default_thd: Thd, recheck_wait: Duration?) -> Outcome {
  // What's printed is one report, which ranks each rack of the inventory once.
  claim if succeeds {
    any report.render(ranked, _) returned rendered {
      io.printed() == rendered.bytes
        and is_permutation(
          ranked.map(finding => finding.rack),
          cards.flat_map(each_card => each_card.racks),
        )
        and ranking.is_ranked(ranked)
        and assumes(ranked, default_thd)
        and result == outcome_of(ranked)
    }
  }

  claim before card.ask(site, name) { inventory.has_rack_at(cards, site, name) }

  // The report is made from the answers and the counts that polling ended with.
  claim before ranked_findings(polled, _) {
    any poll.poll(_, _) returned results { identical(polled, results.polled) }
  }

  claim before report.render(ranked, recheck) {
    (any ranked_findings(_, _) returned findings { identical(ranked, findings) })
      and any poll.poll(_, wait) returned results {
        wait == recheck_wait and recheck == results.recheck
      }
  }

  // The pool is quiet because the report already says why a card didn't answer.
  results = with web.Http = client.new_pool(quiet: true) { poll.poll(cards, recheck_wait) }
  findings = ranked_findings(results.polled, default_thd)
  io.write_stdout(report.render(findings, results.recheck))
  outcome_of(findings)
}

fn main() -> u8 {
  // The survey is of all the cards that were loaded.
  claim before survey(surveyed, _, _) {
    any inventory.Listing.checked_cards(_) returned cards { identical(surveyed, cards) }
  }

  claim survey.calls.size <= 1

  options = cli.read<Options>("neutral-survey") catch e { return cli.report(e) }
  cards = load_cards(options.inventory.path()) catch e {
    return io.report(Outcome.bad_inventory.exit_code, "neutral-survey: {e}")
  }

  recheck_wait = options.recheck.map(seconds => Duration.from_seconds(seconds))
  outcome = survey(cards, options.assume_thd, recheck_wait) catch e {
    return io.report(Outcome.no_report.exit_code, "neutral-survey: no report: {e}")
  }

  outcome.exit_code
}
