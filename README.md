# probeplan

Chooses the probe sites for a panel's bed-of-nails fixture. SPEC.md describes it.
