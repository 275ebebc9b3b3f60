// Routes that only compute, so that an auditor can size a sample or redraw one with no audit.
import json { Json }
import server/http { Request }
import server/verbs { Verbs }
import ./access { Auditor, Bearer }
import ./detection { Confidence }
import ./queries { Only }
import ./sampling { Seed }
import ./sizes { Catch, LogSize, RequestedSize, Tampered }

pub fn add_routes(edit router: http.Router<Bearer>) {
  // It's a POST to keep the seed out of the URL, which proxies log.
  router.read("POST /redraw", redraw)
  router.read("GET /confidence", estimate)
}

data Redraw is Json { seed: Seed, log_size: LogSize, sample_size: RequestedSize }
data Redrawn is Json { positions: List<Int> }

fn redraw(_: Auditor, request: Request, asked: Redraw) -> Redrawn {
  Redrawn {
    positions: request.compute(() => sampling.draw(asked.seed, asked.log_size, asked.sample_size)),
  }
}

data Question is http.Query {
  log_size: LogSize,
  sample_size: RequestedSize,
  tampered: Tampered,
  catch_at_least: Catch = 1,
}

data Estimate is Json { confidence: Confidence }

fn estimate(_: Auditor, request: Request, _: Only<Question>, asked: Question) -> Estimate {
  confidence = request.compute(() => {
    detection.confidence(asked.log_size, asked.sample_size, asked.tampered, asked.catch_at_least)
  })

  Estimate { confidence }
}
