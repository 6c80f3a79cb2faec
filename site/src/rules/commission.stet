// A client with their request, which is slow to work out, and so is passed round ready-made.
import ./client { Client }
import ./request { Request }
import ./traveler { solid_of }

pub type Commission { pub readonly client: Client, pub readonly request: Frozen<Request> }
  claim identical(@request, Frozen.of(@client.request()))
  claim if @client is :traveler(number) { @request.pass.solid == solid_of(number) }

pub fn Commission.new(client: Client) -> Commission {
  claim result.client == client

  Commission { client, request: Frozen.of(client.request()) }
}

pub fn Commission.thing(self) -> Text { @client.thing(@request.wanted.counts()) }
