part of filing

spec fn by_detector(photons: [Photon], detectors: [Detector]) -> [Photon] {
  last = detectors.last() else return []
  by_detector(photons, detectors[..detectors.size - 1]) + from_detector(photons, last.number)
}

proof fn counts_listed(photons: [Photon], detectors: [Detector]) {
  require every at, detector in detectors {
    every earlier in 0..at { detectors[earlier].number != detector.number }
  }

  claim by_detector(photons, detectors).size
    == photons.count(photon => is_listed(detectors, photon.number))
  decreases detectors.size

  if detectors.last() is some(last) {
    earlier = detectors[..detectors.size - 1]
    counts_listed(photons, earlier)
  }
}

proof fn finds_detector(photons: [Photon], detectors: [Detector], at: Int) {
  spec start = by_detector(photons, detectors[..at]).size
  spec end = by_detector(photons, detectors[..at + 1]).size

  require 0 <= at < detectors.size

  claim start <= end <= by_detector(photons, detectors).size
  claim by_detector(photons, detectors)[start..end] == from_detector(photons, detectors[at].number)

  decreases detectors.size

  earlier = detectors[..detectors.size - 1]
  if at < earlier.size { finds_detector(photons, earlier, at) }
}
