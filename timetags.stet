// Turns a photon counter's packed words into full timestamps.

pub module

import ./layout

pub type ByteOrder = layout.ByteOrder
pub type Detector = layout.Detector
pub type Field = layout.Field
pub type Layout = layout.Layout
pub type Marker = layout.Marker
pub type Meaning = layout.Meaning
pub type SetupError = layout.SetupError
