expect readings_of("Ang-II-induced") == ["AngIIinduced", "IIinduced", "AngII", "II"]
expect readings_of("pre-RNA-seq") == ["preRNAseq", "preRNA", "RNAseq", "RNA"]
expect readings_of("DNS-over-TLS-based") == ["DNSoverTLSbased", "DNSoverTLS", "DNS"]
expect readings_of("-LSB-") == ["-LSB-"]

test "a form has the same standard spelling between joined words as it has alone" {
  form = each("Hb", "Hb's", "N-Abs'", "a.k.a.", "E\u{301}b", "Hsp-90s", "ABCDEFGHIJKSes's")
  token = each("anti-{form}", "{form}-based", "non-{form}-user's", "{form}-La\u{308}nder")
  expect readings_of(token).has(standard(form))
}
