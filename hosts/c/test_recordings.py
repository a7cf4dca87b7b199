"""Gives the built caller recordings that are laid out in every way, and checks which it reads."""
import array
import itertools
import random
import struct
import unittest

from caller import CallerTest
from sample_speech import SPEECH, write_wav


def chunk(tag, contents):
    return tag + struct.pack("<I", len(contents)) + contents + bytes(len(contents) % 2)


def riff(*chunks):
    return chunk(b"RIFF", b"WAVE" + b"".join(chunks))


def format_chunk(encoding=1, bits=16, extra=b""):
    return chunk(b"fmt ", struct.pack("<HHIIHH", encoding, 1, 16_000, 2000 * bits, bits // 8, bits) + extra)


def extensible_chunk(encoding=1, bits=16):
    """Returns the newer form of a format, which names its encoding by a GUID."""
    guid = struct.pack("<I", encoding) + bytes.fromhex("00001000800000aa00389b71")
    return format_chunk(0xFFFE, bits, struct.pack("<HHI", 22, bits, 4) + guid)


ID3V1 = b"TAG" + bytes(125)


def id3v2(version, contents, flags=0):
    """Returns a tag, whose size has 7 bits in each byte. Only version 2.4 has a flag for a footer."""
    header = bytes([version, 0, flags, *(len(contents) >> shift & 0x7F for shift in [21, 14, 7, 0])])
    return b"ID3" + header + contents + (b"3DI" + header if version == 4 and flags & 0x10 else b"")


def draw_trailer(rng):
    """Returns a tag or a chunk that may follow the samples. What it holds may look like sound or like a tag."""
    size = rng.choice([0, 1, 127, 128, rng.randrange(400), 16_384 + rng.randrange(400)])
    filler = rng.choice([b"\0", b"RIFF", b"TAG", b"Title ", rng.randbytes(500)])
    contents, fields = ((filler * 20_000)[:count] for count in [size, 125])
    return rng.choice([
        b"TAG" + fields,
        id3v2(rng.choice([2, 3]), contents, rng.randrange(256)),
        id3v2(4, contents, rng.randrange(16) << 4),
        chunk(b"ID3 ", id3v2(3, contents * 2)),
        chunk(rng.choice([b"id3 ", b"ID32", b"LIST"]), contents * 2),
    ])


class FormatTest(CallerTest):
    def test_a_damaged_or_stereo_recording_is_refused(self):
        whole = self.recording.read_bytes()
        for size in [0, 11, 30, 42, len(whole) - 1]:
            self.recording.write_bytes(whole[:size])
            self.assert_refused("not a whole mono")
        write_wav(self.recording, SPEECH, channels=2)
        self.assert_refused("not a whole mono")

    def test_a_recording_in_another_encoding_is_refused(self):
        plain = [format_chunk(bits=8), format_chunk(bits=24), format_chunk(encoding=3), b""]
        extensible = [extensible_chunk(bits=24), extensible_chunk(encoding=3), extensible_chunk()[:-1] + b"?"]
        for header in [*plain, *extensible, format_chunk(encoding=0xFFFE)]:
            self.recording.write_bytes(riff(header, chunk(b"data", SPEECH[:6000].tobytes())))
            self.assert_refused("not a whole mono")

    def test_a_recordings_other_chunks_are_passed_over(self):
        expected = self.make()
        notes = chunk(b"LIST", b"odd")
        self.recording.write_bytes(riff(format_chunk(extra=bytes(2)), notes, chunk(b"data", SPEECH.tobytes()), notes))
        self.assertEqual(self.make(), expected)

    def test_a_recording_with_an_extensible_header_is_read(self):
        expected = self.make()
        self.recording.write_bytes(riff(extensible_chunk(), chunk(b"data", SPEECH.tobytes())))
        self.assertEqual(self.make(), expected)

    def test_the_stimulus_is_the_same_however_a_recording_is_laid_out_or_delivered(self):
        write_wav(self.recording, SPEECH[:3000])
        expected = self.make()
        formats = [format_chunk(), format_chunk(extra=bytes(2)), format_chunk(extra=bytes(31)), extensible_chunk()]
        others = [b"", chunk(b"JUNK", b""), chunk(b"LIST", b"data!"), chunk(b"bext", bytes(70_000))]
        for case, (header, before, after) in enumerate(itertools.product(formats, others, others)):
            contents = riff(before, header, before, chunk(b"data", SPEECH[:3000].tobytes()), after)
            self.recording.write_bytes(contents)
            for source in [self.recording, "/dev/stdin"]:
                with self.subTest(case=case, source=source):
                    self.stimulus.unlink(missing_ok=True)
                    self.assertEqual(self.make(recording=source, input=contents), expected)


class AfterTheSamplesTest(CallerTest):
    def test_a_recording_whose_header_was_never_finished_is_refused(self):
        # A recorder fills in the sizes when it closes the file, so a crash leaves them at zero.
        self.recording.write_bytes(riff(format_chunk(), chunk(b"data", b"")) + SPEECH.tobytes())
        self.assert_refused("not a whole mono")

    def test_no_sound_in_a_recording_is_left_out_without_warning(self):
        # The samples that are left out may begin with a pause, or look like a chunk's name.
        samples = (SPEECH[6000:9000] + array.array("h", b"LISTLIST") + SPEECH[3000:4000]).tobytes()
        for size in [*range(0, len(samples), 200), 6002, len(samples) - 8, len(samples) - 2]:
            first, rest = chunk(b"data", samples[:size]), samples[size:]
            layouts = {
                "neither size is finished": riff(format_chunk(), first) + rest,
                "only the file's size is finished": riff(format_chunk(), first, rest),
                "two chunks": riff(format_chunk(), first, chunk(b"data", rest)),
                "two files joined": riff(format_chunk(), first) + riff(format_chunk(), chunk(b"data", rest)),
            }
            for layout, contents in layouts.items():
                with self.subTest(size=size, layout=layout):
                    self.recording.write_bytes(contents)
                    self.assert_refused("not a whole mono")

    def test_tags_and_padding_after_a_recording_are_passed_over(self):
        expected = self.make()
        whole, notes = self.recording.read_bytes(), chunk(b"LIST", b"odd")
        for tail in [bytes(1), bytes(468), notes[:-1], notes[:-1] + notes, b"TAG" + b"\xff" * 125, b"ID3\3" + bytes(6)]:
            self.recording.write_bytes(whole + tail)
            self.assertEqual(self.make(), expected)

    def test_no_sound_after_an_id3_tag_is_left_out_without_warning(self):
        whole, usual = self.recording.read_bytes(), self.make_pair()
        tag = id3v2(3, bytes(300))
        for case, tail in enumerate([ID3V1, tag, id3v2(4, bytes(300), 0x10), chunk(b"ID3 ", tag), tag + ID3V1]):
            with self.subTest(case=case):
                self.recording.write_bytes(whole + tail)
                self.assertTrue(self.make_pair() == usual)
                for more in [whole, SPEECH.tobytes()]:
                    self.recording.write_bytes(whole + tail + more)
                    self.assert_refused("not a whole mono")

    def test_an_id3_tag_that_is_cut_short_is_refused(self):
        whole = self.recording.read_bytes()
        for tail in [b"TAG" + bytes(60), id3v2(3, bytes(300))[:-100]]:
            self.recording.write_bytes(whole + tail)
            self.assert_refused("not a whole mono")

    def test_a_chunk_whose_name_begins_with_tag_is_a_version_1_tag(self):
        whole, usual = self.recording.read_bytes(), self.make_pair()
        for tail in [chunk(b"TAGS", bytes(120)), chunk(b"TAPS", bytes(4))]:
            self.recording.write_bytes(whole + tail)
            self.assertTrue(self.make_pair() == usual)

        self.start_again()
        self.recording.write_bytes(whole + chunk(b"TAGS", bytes(4)))
        self.assert_refused("not a whole mono", outputs=self.outputs)

    def test_whatever_follows_the_samples_covers_exactly_its_own_length(self):
        write_wav(self.recording, SPEECH[3000:3200])
        whole, expected = self.recording.read_bytes(), self.make("--bands 1")
        for seed in range(150):
            with self.subTest(seed=seed):
                rng = random.Random(seed)
                *others, last = (draw_trailer(rng) for _ in range(rng.randint(1, 3)))
                start = whole + b"".join(other + bytes(rng.choice([0, 0, 1, 50])) for other in others)
                self.recording.write_bytes(start + last + bytes(rng.choice([0, 0, 1, 50])))
                self.assertEqual(self.make("--bands 1"), expected)

                # It may not be a byte short or a byte long, and nothing that may be sound may follow it.
                cuts = [last[:-1], last[: rng.randrange(1, len(last))], last[: rng.randrange(1, 8)]]
                for end in [*cuts, *(last + more for more in [b"\1", whole, whole[36:], whole[44:]])]:
                    self.recording.write_bytes(start + end)
                    self.assert_refused("not a whole mono", "--bands 1")

    def test_an_id3_tags_size_has_7_bits_in_each_of_its_bytes(self):
        whole, expected = self.recording.read_bytes(), self.make()
        tag = id3v2(3, b"\xff" * (1 << 21 | 2 << 14 | 3 << 7 | 4))
        self.recording.write_bytes(whole + tag)
        self.assertEqual(self.make(), expected)

        # With an eighth bit set, there's no telling where the tag ends.
        for at in range(6, 10):
            self.recording.write_bytes(whole + tag[:at] + bytes([tag[at] | 0x80]) + tag[at + 1 :] + bytes(1 << 22))
            self.assert_refused("not a whole mono")


if __name__ == "__main__":
    unittest.main()
