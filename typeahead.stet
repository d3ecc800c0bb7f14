// Routes key and switch events among tasks, and holds what's typed ahead through focus changes.

pub module
