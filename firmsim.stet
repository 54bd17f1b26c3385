// Evolves a fictional economy, and reports on it as badly as real businesses do.
