// What the scenes share. They run the real server on a simulated network, disk and clock.
import server/scenarios { TestClient, anonymous, as_user }

pub fn sign_up(name: Str) -> TestClient {
  as_user(name).with_login(anonymous().post("/join", "name={name}&password={name}+password", :form))
}

// A feeder that trips after 200 ms, and its backup, which trips after 600 ms.
pub const north = """
  \{"name":"north",
   "study":\{"margin_ms":300,"relays":\{
     "feeder":\{"backup":"incomer","fault_amps":[1000,5000]},
     "incomer":\{"fault_amps":[8000]}}},
   "settings":\{
     "feeder":\{"pickup_amps":400,"delays":[\{"from_amps":0,"delay_ms":200}]},
     "incomer":\{"pickup_amps":400,"delays":[\{"from_amps":0,"delay_ms":600}]}}}
  """
