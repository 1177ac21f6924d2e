textarea { height: 14rem; tab-size: 16; white-space: pre }
