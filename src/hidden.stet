// A secret that can only be read by a call, so that a claim can say which code may reach it.

pub type Hidden<T> { value: T }

pub fn hide<T>(take value: T) -> Hidden<T> { Hidden { value } }

pub fn Hidden.open(self) -> read T { @value }
