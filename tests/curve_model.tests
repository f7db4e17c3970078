// Compares curves with the model, on small chains.

import subdivide { Rule }
import ./support/chains { Chain }
import ./support/model { model }
import ./support/rules { Known, Table }
import ./support/samples { is_close }

fn expect_same_as_model(chain: Chain, rule: Rule) {
  samples = chain.curve(rule).all()
  expected = model(chain.values(), chain.is_closed, chain.marked(), rule, chain.passes)
  expect samples.size == expected.size
  for at, (position, value) in expected {
    expect is_close(samples[at].position, position) and is_close(samples[at].value, value)
  }
}

test "a well-known rule gives what the model does" (chain: Chain, known: Known) {
  expect_same_as_model(chain, known.rule())
}

test "any rule gives what the model does" (chain: Chain, drawn: Table) {
  expect_same_as_model(chain, drawn.rule())
}
