ORB - Orbits and passes

ORB01 (B)
What is a LEO satellite?
A. One that stays above the same spot on the equator
B. One in low Earth orbit
C. One that runs on a low-energy oscillator
D. One in a long elliptical orbit
Why: LEO stands for low Earth orbit, up to about 2,000 km. Most amateur satellites are there.

ORB02 (D)
What does AOS mean in a pass prediction?
A. The satellite is at its highest point
B. The satellite is entering Earth's shadow
C. The antenna is out of service
D. The satellite is rising above your horizon
Why: AOS is acquisition of signal. The pass ends at LOS, loss of signal.

ORB03 (A)
What does a tracking program need in order to predict a satellite's passes?
A. Its Keplerian elements
B. Its transmitter power
C. Its launch mass
D. Its beacon frequency
Why: The Keplerian elements describe the orbit. They go stale, so update them every week or so.

ORB04 (C)
About how long does a high pass of the International Space Station last?
A. 30 seconds
B. 90 minutes
C. 10 minutes
D. 6 hours
Why: A whole orbit takes about 90 minutes, but the station is above your horizon for only about 10.

DOP - Doppler shift

DOP01 (C)
What causes Doppler shift on a satellite's signal?
A. Heating of its transmitter by the sun
B. Absorption in the ionosphere
C. Its motion toward or away from you
D. The spin of its antenna
Why: Relative motion squeezes or stretches the waves, as it does with a passing siren.

DOP02 (A)
How does a downlink's frequency seem to change during a pass?
A. It starts high and falls
B. It starts low and rises
C. It peaks when the satellite is overhead
D. It stays the same
Why: It's above the published frequency while the satellite approaches, and below it afterward.

DOP03 (D)
On which band is a satellite's Doppler shift largest?
A. 10 meters
B. 6 meters
C. 2 meters
D. 70 centimeters
Why: The shift is proportional to frequency: about 10 kHz each way at 435 MHz, and a third of that at 145 MHz.

MOD - Transponders and modes

MOD01 (B)
What does it mean that a satellite is in U/V mode?
A. Its uplink is on 2 meters and its downlink on 70 centimeters
B. Its uplink is on 70 centimeters and its downlink on 2 meters
C. It's using an ultraviolet link
D. Its frequencies are unusually variable
Why: The uplink comes first. U is UHF, and V is VHF.

MOD02 (A)
What does a satellite's beacon usually send?
A. Its health and status
B. The weather below it
C. A list of licensed stations
D. Commands for other satellites
Why: That's telemetry, such as battery voltage and temperature. Anyone may receive it.

MOD03 (D)
You send lower sideband to an inverting linear transponder. What comes down?
A. Lower sideband
B. FM
C. Double sideband
D. Upper sideband
Why: An inverting transponder mirrors its whole passband.

MOD04 (C)
How many stations can talk at once through a single-channel FM satellite?
A. About ten
B. Two, one on each sideband
C. One
D. As many as can see it
Why: It's a repeater in orbit, and the strongest signal captures it. Keep your calls short.

ANT - Antennas and feed lines

ANT01 (B)
Why do many satellite stations use circularly polarized antennas?
A. They cancel Doppler shift
B. They reduce fading as the satellite tumbles
C. They need no feed line
D. They work on every band
Why: A tumbling satellite's polarization keeps turning, which makes deep fades on a linear antenna.

ANT02 (A)
What happens to the loss in coaxial cable as the frequency rises?
A. It increases
B. It decreases
C. It stays the same
D. It falls to zero at resonance
Why: That's why a short run of good cable matters more on 70 centimeters than on HF.

ANT03 (D)
Where does a receive preamplifier do the most good?
A. At the radio's speaker jack
B. Just before the radio
C. In the power lead
D. At the antenna
Why: There it lifts the signal before the feed line's loss can bury it in noise.

ANT04 (C)
Which standing wave ratio shows a perfect match?
A. 0:1
B. 2:1
C. 1:1
D. 50:1
Why: At 1:1, no power is reflected back down the line.

OPS - Working a pass

OPS01 (A)
What's the harm in using too much uplink power on a linear transponder?
A. It weakens everyone else's downlink
B. It changes the satellite's orbit
C. It reverses the Doppler shift
D. It shortens the pass
Why: Everyone shares the transponder's output power. Keep your downlink no stronger than the beacon.

OPS02 (C)
Why work satellites in full duplex?
A. It doubles your power
B. It removes the need to identify
C. You can hear your own downlink as you transmit
D. You can use two satellites at once
Why: You can then tell whether you're getting in, and whether you're talking over someone.

OPS03 (B)
What is a grid locator, such as FN31?
A. A satellite's catalog number
B. A short code for a place on Earth
C. A class of license
D. A tone that opens a repeater
Why: Call signs and grid locators are the usual exchange on a busy pass.

LAW - Rules for US stations

LAW01 (D)
How often must you send your call sign during a contact?
A. At the start of every transmission
B. Once an hour
C. Only when you're asked
D. At least every 10 minutes, and at the end
Why: See section 97.119 of the FCC's rules.

LAW02 (B)
Who may be the control operator of a station that transmits through an amateur satellite?
A. Only an Amateur Extra licensee
B. Any amateur whose license allows transmitting on the uplink frequency
C. Only a member of a satellite society
D. Anyone who can hear the downlink
Why: Only the uplink has to be within your privileges.

LAW03 (A)
For the FCC, a space station is an amateur station above what height?
A. 50 km
B. 100 km
C. 400 km
D. 2,000 km
Why: Section 97.3 defines it as more than 50 km above the Earth's surface.

ELE - Electrical basics

ELE01 (C)
A radio draws 2 amperes from a 12-volt battery. How much power is that?
A. 6 watts
B. 14 watts
C. 24 watts
D. 48 watts
Why: Power is voltage times current, and 12 × 2 is 24.

ELE02 (B)
You raise your power from 5 watts to 10. About how large is the change?
A. 2 dB
B. 3 dB
C. 5 dB
D. 10 dB
Why: Each doubling of power adds about 3 dB.

ELE03 (D)
What is the approximate wavelength of a 146 MHz signal?
A. 70 centimeters
B. 6 meters
C. 146 meters
D. 2 meters
Why: Divide 300 by the frequency in megahertz to get meters.

ELE04 (A)
What current flows when 12 volts is applied across 4 ohms?
A. 3 amperes
B. 8 amperes
C. 16 amperes
D. 48 amperes
Why: By Ohm's law, current is voltage divided by resistance.

SAF - Station safety

SAF01 (C)
What should you look for before raising an antenna mast?
A. True north
B. The nearest repeater
C. Overhead power lines
D. A clear frequency
Why: If the mast fell, no part of it should come within 10 feet of a power line.

SAF02 (A)
What is a fuse for?
A. Cutting the power if too much current flows
B. Holding the voltage steady
C. Filtering out noise
D. Preventing every electric shock
Why: Never fit one with a higher rating, since the wiring could then overheat.

SAF03 (B)
Which of these lowers your exposure to RF from a handheld beam?
A. Transmitting for longer
B. Pointing it away from people and using less power
C. Holding it closer to your head
D. Switching from SSB to FM
Why: Exposure depends on power, distance, frequency, the antenna's pattern and how long you transmit.
