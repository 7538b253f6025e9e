$ORIGIN larkspur.example.
$TTL 3600
@                 SOA   ns1.dnshost.example. hostmaster 2026110301 2h 15m 2w 5m
@                 NS    ns1.dnshost.example.
@                 NS    ns2.dnshost.example.
@                 A     203.0.113.10
@                 MX    10 mx1.mailhost.example.
@                 MX    20 relay.corp
@                 TXT   "v=spf1 include:mailhost.example -all"
@                 CAA   0 issue "ca.example"
_dmarc            TXT   "v=DMARC1; p=quarantine"
mail._domainkey   CNAME larkspur.dkim.mailhost.example.
www               CNAME @
api           300 CNAME lb.prod
app           300 CNAME lb.prod
status            CNAME larkspur.statuspages.example.

lb.prod        60 A     203.0.113.20
lb.prod        60 A     203.0.113.21
lb.prod        60 AAAA  2001:db8:20::1
db.prod       300 CNAME db-2.prod
db-1.prod         A     10.0.1.11
db-2.prod         A     10.0.1.12
cache.prod        A     10.0.1.30
queue.prod        A     10.0.1.40

*.staging         CNAME lb.staging
lb.staging        A     198.51.100.20
db.staging        A     10.0.2.11
qa                CNAME qa-box.staging

*.preview     300 A     198.51.100.80
_acme-challenge.pr-482.preview 60 TXT "mW3kq9Zr0x7TtYb2"

git.corp          A     10.0.9.10
grafana.corp      A     10.0.9.14
relay.corp        A     203.0.113.25
vpn.corp          A     203.0.113.40
wiki.corp         A     10.0.9.12
git               CNAME git.corp
vpn               CNAME vpn.corp

shop              A     203.0.113.60
checkout.shop     A     203.0.113.61
images.shop       CNAME larkspur.cdn.example.
pay               CNAME checkout.shop

docs              CNAME help
help              CNAME support
support           CNAME docs
blog              CNAME ghost.legacy
ftp.legacy        A     192.0.2.21

labs              NS    ns1.university.example.
labs              NS    ns2.university.example.
demo.labs         A     192.0.2.77

eu                NS    ns1.eu
ns1.eu            A     198.51.100.53
api.eu            A     192.0.2.140

$ORIGIN eu.larkspur.example.
@                 SOA   ns1 hostmaster 2026091802 2h 15m 2w 5m
@                 NS    ns1
ns1               A     198.51.100.53
api           300 CNAME lb
app           300 CNAME lb
lb             60 A     198.51.100.120
*.tenants     300 CNAME app
