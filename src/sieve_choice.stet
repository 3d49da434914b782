// Chooses the sieve that the lists are read through. It passes all that the answers may use.
import ./answers { Answers }
import ./sieve { Sieve, most_sites }

// A filter is only made if that's much quicker than storing lists of that many bytes would be.
pub fn sieve_for(answers: Answers, list_bytes: Int) -> Sieve {
  claim every number in 0..answers.batch_count() {
    if answers.batch(number) returns batch {
      every answer in batch { result.serves(answer) }
    }
  }

  var gathered = List<[u8]>(), sites = 0
  for number in 0..answers.batch_count() {
    invariant every done in 0..number {
      if answers.batch(done) returns batch {
        every answer in batch { gathered.has(answer) }
      }
    }

    batch = answers.batch(number)
    sites += batch.sum(answer => most_sites(answer.size))
    if sites > list_bytes / 16 { return Sieve.up_to(answers.longest) }
    gathered.extend(batch)
  }

  Sieve.for_answers(gathered)
}

// A word that loses a letter isn't at any site, and may be longer than the answer. So only sizes
// are sieved.
pub fn sieve_for_shortening(answers: Answers) -> Sieve {
  claim every number in 0..answers.batch_count() {
    if answers.batch(number) returns batch {
      every answer in batch {
        every word: List<u8> {
          if word.size <= answer.size + 1 { result.admits(word) }
        }
      }
    }
  }

  Sieve.up_to(answers.longest + 1)
}
