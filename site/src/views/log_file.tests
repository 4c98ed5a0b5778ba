import ../helpers/samples { failed, finished, heron, recipe }
import ../labs/cast

test "the file has a line for each run, failed or not" {
  tried = recipe(heron, rate: 8, units: 3)
  runs = [
    finished(tried, 81, test: 79, seed: 1, milliseconds: 60_000),
    failed(tried, seed: 2, milliseconds: 9050),
  ].list()
  expect log_file(Log { methods: cast.methods, settings: cast.axes, runs }).lines() == [
    "method,learning_rate,weight_decay,dropout,width,batch,seed,seconds,outcome,validation,test",
    "Heron,2.2e-4,1e-6,0%,48,8,1,60,finished,81.00%,79.00%",
    "Heron,2.2e-4,1e-6,0%,48,8,2,9.05,diverged,,",
  ]
}
